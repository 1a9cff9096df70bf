# Reviews

## 2027-01-09, at 32d2b14

I drove the built page in Chromium, and ran about 140 requests, notices and reissues through the rules. These held up: locations with odd text, with filters, Undo, the download, print styles and a phone's screen; two tabs; the same notice twice, and undoing both; and a saved copy, whole or cut short. A request of 41,000 words and 2,900 entries is read in about 2 seconds, though printing its 412 pages takes a minute. I didn't open the download in Excel, or try a full disk.

Each bug below was seen on the page. "The ticket's request" is the one under Cases in TICKET.md.

### Bugs, worst first

**1. A location and its "Met" move to another clause that has the same words.** Mark all four clauses of this request mandatory, and give 2.1's resume the location "Manager CV".

    2. Key staff
    2.1 The bidder must name a project manager. A resume must be attached.
    2.2 The bidder must name a lead engineer. A resume must be attached.

Apply this notice.

    1. Section 2.1 is deleted.
    2. In Section 2.2, replace "lead engineer" with "chief engineer".

- Right: 2.2's resume is still To do with no location, and the record has "Manager CV" for the removed 2.1. A location stays with its clause, and README.md excuses only twins that stand side by side.
- Seen: 2.2's resume is **Met, at "Manager CV"**, and isn't reopened. The preview says that 2.2's resume was removed. So the checklist says that the engineer's resume is in, when nobody has attached it.
- With `In Section 2.1, replace "resume" with "signed resume".` as instruction 1, nothing is added or removed, and the location still goes to 2.2.
- In a reissue that drops 2.1 and adds "2.3 The bidder must name a surveyor. A resume must be attached.", the surveyor's resume is Met at "Manager CV". It isn't queued or listed in the preview.

**2. A changed figure at the start of a line reopens nothing.** Mark everything here mandatory and met, and reissue it with "2.0" for "1.5".

    4. Format
    Proposals must be typed.
    1.5 Line spacing must be used.
    5. Price
    Fees must be fixed.

- Right: the spacing rule is in section 4, and is reopened, since SPEC.md says that an amendment reopens changed clauses.
- Seen: its section is "1.5", and then "2". The preview lists no change and says "Every verdict stands". The entry reads "2.0 Line spacing must be used." and is still **Met**.
- The same happens when "(5) references" becomes "(7) references", below the lines "Bidders must send:" and "(2) paper copies".
- Put "The manager must have:", "2.5 years of experience" and "3 years in the state" in section 4, each on its own line. Neither item is queued, though both are with "2 years". Reissue it with "7.5", and the preview lists no change, and the lead-in is still Met.

**3. An instruction for an attachment is carried out on the request's own section.**

    1. Timetable
    Proposals are due by March 5, 2027.
    2. Proposals
    Proposals must not exceed 20 pages.

    Attachment B - Draft Contract
    1. Term
    The contractor shall serve for two years.
    2. Insurance
    The contractor shall carry insurance.

The notice is:

    In Attachment B,
    Section 2 is deleted.

- Right: Insurance is deleted, or else nothing is applied. README.md says that an instruction may wrap, that a line below an unfinished one is only kept text, and that none is guessed at.
- Seen: the instruction is ticked, and **the 20-page limit leaves the request and the checklist**. Insurance stays. The preview shows the old text, with no warning.
- The same happens when the first line is "Attachment B is amended as follows:".

**4. Changes that a bidder asked for, and the client refused, are applied.** On the ticket's request:

    Q1. Would the City accept these changes?
    (a) Delete Section 2.3.
    (b) In Section 2.1, replace "20 pages" with "30 pages".
    A1. No.

- Right: the request doesn't change. README.md says that a line inside a question is only kept text.
- Seen: "2 of 2 instructions will be applied." "Fees must be fixed." leaves the checklist, and the limit becomes 30 pages.

**5. New text with words after its closing mark is still applied, and swallows the next instruction.** On the ticket's request, with straight or curly marks:

    Section 2.3 is amended to read:
    "Tier 1" means all charges.

    Section 2.1 is amended to read:
    Paper must be 8.5" x 11".

- Right: the first is refused, as the ticket asks, and the second is applied.
- Seen: "1 of 1 instruction will be applied." Section 2.3 becomes everything from `Tier 1" means` to `8.5" x 11`, with the second instruction inside it. Section 2.1 is neither changed nor reopened.

**6. An instruction is applied though its sentence goes on to limit it.** On the ticket's request: `Section 2.3 is deleted; however, this applies to small firms only.`

- Right: it's only kept text, since README.md says that the sentence has to end with the instruction.
- Seen: section 2.3 is deleted, and leaves the checklist.

**7. A time straight after a month is taken for the day.** One clause says "Tenders are due by 5 March 12:00.", and another "Tenders must be received by 12 March."

- Right: they're a pair, since the deadlines are a week apart.
- Seen: "No page limits or dates were found to disagree." The first is listed as "March 12:00". And "5 March 12 noon" is paired with "5 March", with a button that says "Work to March 12 noon".

**8. A quotation that begins with a quoted term is refused, for a reason that isn't so.** On the ticket's request, the line below "Section 2.3 is amended to read:" is `““Fees” means all charges.”`

- Right: it's applied, since nothing follows its closing mark.
- Seen: "Words follow the closing quotation mark of its new text." Nothing is lost, as it's kept and 2.3 is reopened.

### For the owner to decide

README.md names the first three, and is silent on the rest.

- **Should a definition that wraps after its term be refused too?** With `"Fees"` on one line and `means all charges.` on the next, section 2.3 still becomes "Fees", unless you untick the instruction.
- **Should unquoted new text stop at a blank line, even after a colon?** Amend 2.2 to "Each proposal must include:", with items (a) and (b) below it and blank lines between. All three old items leave the checklist. The two that the client kept come up as the addendum's, without their section or locations.
- **Should a pair's question lapse without a word?** Press "Ask the client" on a pair, and apply a notice whose question merely cites one of its sections. Your question is gone from Questions, and the preview doesn't say so. The pair is to settle again.
- **Should time zones count?** Deadlines of "2:00 p.m. Eastern" and "2:00 p.m. Pacific" on one day aren't paired, and the list of figures shows them alike.
- **Should closing the tab keep a location that's still being typed?** A reload keeps it, but closing the tab loses it.
- **Should a row leave a filter in the middle of a click?** Filter by To do, type a location, and click the tick of an entry further down. The rows move up, and that tick isn't taken.
