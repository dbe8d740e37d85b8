<!DOCTYPE html>
<html lang="en-NZ">
<meta charset="utf-8">
<title>take</title>
<h1>take</h1>
<p>This noun means a reason or a cause. It can take a possessive, like most nouns.</p>
<p>He aha te <b>take</b> i hoki ai koe? Why did you go back?</p>
<p>Elders on the marae often open a meeting with <i lang="mi">Ko te take o te rā</i>.</p>
</html>
