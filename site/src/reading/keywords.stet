// The words that stand before a number or a label, as in "Section 4" or "Attachment B".

pub const attachment_words: List<Text> = ["attachment", "appendix", "annex", "exhibit", "schedule"]

pub const section_words: List<Text> = ["section", "article", "part", "chapter", "clause"]

pub const paragraph_words: List<Text> = [
  "paragraph", "subparagraph", "subsection", "subclause", "para", "item",
]
