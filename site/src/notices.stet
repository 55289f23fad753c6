// Sentences that say what has come of the latest press or link, such as why an edit was refused.

// One press can do two things, since leaving a field enters what's typed there.
pub var sentences: List<Text> = []

pub fn say(sentence: Text) {
  if not @sentences.has(sentence) { @sentences.push(sentence) }
}

pub fn clear() { @sentences = [] }
