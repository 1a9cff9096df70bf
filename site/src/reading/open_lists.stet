// The lists that have begun in a section, which later items may join.
import ../rules/document { Place }
import ./blocks { Block }
import ./counting { follows }
import ./markers { Counter, Kind }

// `kind` is the marker of its latest item. No more can join a list that `is_over`.
pub data OpenList {
  kind: Kind,
  indent: Size,
  lead_ins: List<Size>,
  place: Place,
  // The heading with no number that the list is under.
  subheading: Text?,
  // Whether it's only paragraphs that are numbered straight through the request.
  is_paragraphs: Bool,
  // Whether it ran on inside a sentence, which has ended.
  has_full_stop: Bool = false,
  is_past_heading: Bool = false,
  is_over: Bool = false,
}

pub fn OpenList.is_level_with(self, block: Block) -> Bool { (@indent - block.indent).abs() < 2 }

fn OpenList.expects(self, counter: Counter) -> Bool {
  @kind is :counter(last)
    and last.form == counter.form
    and follows(counter.label, last.label)
    and not @is_over
}

// The list in which a block's letter or number comes next. An inner list may have reached it too.
pub fn list_before(lists: [OpenList], counter: Counter, block: Block) -> Size? {
  likeliest = lists.find_last_where(list => {
    list.expects(counter) and list.is_level_with(block) and not list.has_full_stop
  })

  likeliest else try lists.find_last_where(list => list.expects(counter))
}
