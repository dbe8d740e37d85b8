Welcome to the dictionary. Each article explains what a word means, where it comes from and how
people use it today. Some words have more than one sense, so take the time to read the whole entry.
The examples are drawn from old newspapers, letters and recordings of native speakers.

It can take many years to learn a language well. I began when I was a child, and my grandmother
taught me to listen before I spoke. She would take us to the river in the morning, and tell us the
name of every bird and tree that we saw there. He was her oldest friend, and he came with us too.
No one was in a hurry. We were home again by the middle of the afternoon.

This noun is often translated as reason, purpose, cause or subject. As a verb it means to begin or
to come from. In formal speech it may also refer to a claim on land, or to an issue which has been
brought before a meeting. The plural is shown by the article and not by an ending. A long vowel is
written with a macron, which changes the meaning as well as the sound.

Visitors wait at the gate until they are called. They walk slowly toward the house, where their
hosts are already standing. After the speeches and songs, everyone shares a meal in the dining hall.
If you are not sure what to do, just ask your guide or follow the people in front of you. Please
take off your shoes at the door, and do not sit on a table.

The family has lived here for six generations. Their ancestors crossed the ocean in large canoes,
built villages along the coast and planted gardens on the warm northern slopes. The chief was known
for his wisdom, and his daughter for her knowledge of the stars. Much of this history was never
written down, but it is still remembered in proverbs, stories and the names of places.

My mate gave me a ride to work on Friday, because the bus was late. We had to make a quick stop to
buy bread, milk and a dozen eggs. It's only a short way, but I don't like to walk when the weather is
cold. There is one more thing that I should say about him: he never forgets a joke.

Editors check every quotation against its source. When two spellings are found, both are given, with
the more common form first. Dialects differ from one region to another, and none of them is more
correct than the others. For example, a phrase that is used as a greeting in the north might be a
way of giving thanks in the south. See also the notes on grammar at the back of the book.

Why does any of this matter? Children who hear both languages at school and at home grow up able to
move between them with ease. Teachers, students and writers all need a guide that they can trust.
We hope these pages will help you, and we would be very glad to receive your questions or comments.
