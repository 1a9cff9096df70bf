fn kind(line: Str) -> Kind? { marker_of(line)?.kind }

expect kind("4.2 Page limits") == :section(["4", "2"])
expect kind("4.2.\tPage limits") == :section(["4", "2"])
expect kind("L.4.1 provide a plan") == :section(["L", "4", "1"])
expect kind("SECTION IV: SCOPE") == :section(["IV"])
expect kind("## 3. Scope") == :section(["3"])
expect kind("## Scope") == :hashes
expect kind("ATTACHMENT B – Prices") == :part("Attachment B")
expect kind("(iv) a plan") == :counter(Counter { label: "iv", form: :brackets })
expect kind("2) a plan") == :counter(Counter { label: "2", form: :bracket })
expect kind("B.\u{a0}Scope") == :counter(Counter { label: "B", form: :point })
expect kind("3 Scope") == :counter(Counter { label: "3", form: :bare })
expect kind("•a plan") == :bullet("•")
expect marker_of("Section 4 – Scope")?.size == 9

test "ordinary text has no marker" {
  line = each(
    "",
    "A plan is needed.",
    "30 days later",
    "2.5 million riders",
    "U.S. firms",
    "2027. Then",
    "Section 4 describes the work.",
    "Schedule of prices",
    "-5 degrees",
    "e.g. a plan",
  )
  expect marker_of(line) is none
}

expect kind("Appendix A – What is required") == :part("Appendix A")
expect kind("Appendix A – Price Form. It must be signed.") == :part("Appendix A")
