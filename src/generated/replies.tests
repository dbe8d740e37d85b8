// Answers an article's doubts from generated replies.
import ../answers
import ../helpers { prose_of }
import ../language { Language }
import ../marking { Marked }
import ../review

pub type Reply = unanswered | whole(Language) | by_word(Language, List<Language>)

// Returns the languages that a reply gives a run's words, which is none if it's unanswered.
pub fn Reply.languages(self, words: Int) -> List<Language> {
  match self {
    :unanswered => []
    :whole(language) => List.filled(words, language)
    :by_word(first, more) => List.filled_by(words, at => ([first] + more)[at % (more.size + 1)])
  }
}

pub fn reply_to(doubt: Int, replies: [Reply]) -> Reply {
  if replies.is_empty() { :by_word(:maori, [:english]) } else { replies[doubt % replies.size] }
}

// Answers the article's list as a speaker would, and reads that back.
pub fn answered(marked: Marked, replies: [Reply]) -> List<answers.Entry> {
  runs = review.doubtful_runs(prose_of(marked.text).words)
  var list = ""
  for at, doubt in marked.doubts {
    label: Text = match reply_to(at, replies) {
      :unanswered => "English?"
      :whole(language) => "{language.title}!"
      reply => reply.languages(runs[at].words.size()).map(each => each.code).join(" ") + "!"
    }

    list.add("a:{doubt.line}: {label} {doubt.excerpt}\n")
  }

  answers.read(list, ["a"])
}
