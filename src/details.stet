// A client's details, such as its sponsor or its phone number.
import json { Json }
import ./fields { Name }

const max_label_size = 40

pub type Label = Text
  where is_label(it), "must be up to 40 characters: words of a to z, with single spaces"

pub data Detail is Json { label: Label, text: Name }

pub fn is_label(text: [u8]) -> Bool {
  1 <= text.size <= max_label_size and every at, byte in text {
    byte is 'a'..='z' or (byte == ' ' and 0 < at < text.size - 1 and text[at - 1] != ' ')
  }
}

// Returns the former details once the current ones have changed from `before` to `after`.
pub fn retired(former: [Detail], before: [Detail], after: [Detail]) -> List<Detail> {
  claim result.size >= former.size and result[..former.size] == former

  // No detail is forgotten, and nothing else joins the list.
  claim every detail in before { after.has(detail) or result.has(detail) }
  claim every at in former.size..result.size {
    before.has(result[at]) and not after.has(result[at]) and not result[..at].has(result[at])
  }

  var all = copy former
  for detail in before {
    if not after.has(detail) { all.push_unique(detail) }
  }

  all
}
