// An amendment that she has begun to enter. It's saved, so the request may change under it.
import json { Json }
import ./document { Document }
import ./scopes { Scope }

// The section that a draft replaces, as it stood when she picked it.
pub data Replaced { from: Size, wording: Text }

// `section` is none if the text is the whole request, or `is_notice`. A notice has no `name` until
// she changes the one that's offered, and `unticked` has the byte at which each instruction begins
// that she doesn't want applied.
pub data Draft {
  text: Text = "",
  section: Replaced? = none,
  is_notice: Bool = false,
  name: Text? = none,
  unticked: List<Size> = [],
}

pub Draft is Json

pub fn Draft.of_section(document: Document, scope: Scope) -> Draft {
  Draft {
    text: scope.text(document),
    section: Replaced { from: scope.from, wording: scope.text(document) },
  }
}

pub fn Draft.is_edited(self) -> Bool { not @text.is_blank() and @text != @section?.wording }

// Where its section is now, or none if that no longer reads as it did.
pub fn Draft.scope_among(self, document: Document, scopes: [Scope]) -> Scope? {
  // A draft never replaces words that she didn't pick.
  claim if result is some(scope) { @section?.wording == scope.text(document) }

  section = try @section
  same = scopes.filter(it => it.text(document) == section.wording)
  same.first_where(it => it.from == section.from) else try same.first()
}
