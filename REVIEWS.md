# Reviews

## 2027-01-09, at 32d2b14

I drove the built page in Chromium, and ran about 140 requests, notices and reissues through the rules. These held up: locations with odd text, with filters, Undo, the download, print styles and a phone's screen; two tabs; the same notice twice, and undoing both; and a saved copy, whole or cut short. A request of 41,000 words and 2,900 entries is read in about 2 seconds, though printing its 412 pages takes a minute. I didn't open the download in Excel, or try a full disk.

Each bug below was seen on the page. "The ticket's request" is the one under Cases in TICKET.md.

### Bugs, worst first

**1. A location and its "Met" move to another clause that has the same words.** Mark all four clauses of this request mandatory, and give 2.1's resume the location "Manager CV".

    2. Key staff
    2.1 The bidder must name a project manager. A resume must be attached.
    2.2 The bidder must name a lead engineer. A resume must be attached.

Apply this notice.

    1. Section 2.1 is deleted.
    2. In Section 2.2, replace "lead engineer" with "chief engineer".

- Right: 2.2's resume is still To do with no location, and the record has "Manager CV" for the removed 2.1. A location stays with its clause, and README.md excuses only twins that stand side by side.
- Seen: 2.2's resume is **Met, at "Manager CV"**, and isn't reopened. The preview says that 2.2's resume was removed. So the checklist says that the engineer's resume is in, when nobody has attached it.
- With `In Section 2.1, replace "resume" with "signed resume".` as instruction 1, nothing is added or removed, and the location still goes to 2.2.
- In a reissue that drops 2.1 and adds "2.3 The bidder must name a surveyor. A resume must be attached.", the surveyor's resume is Met at "Manager CV". It isn't queued or listed in the preview.

**2. A changed figure at the start of a line reopens nothing.** Mark everything here mandatory and met, and reissue it with "2.0" for "1.5".

    4. Format
    Proposals must be typed.
    1.5 Line spacing must be used.
    5. Price
    Fees must be fixed.

- Right: the spacing rule is in section 4, and is reopened, since SPEC.md says that an amendment reopens changed clauses.
- Seen: its section is "1.5", and then "2". The preview lists no change and says "Every verdict stands". The entry reads "2.0 Line spacing must be used." and is still **Met**.
- The same happens when "(5) references" becomes "(7) references", below the lines "Bidders must send:" and "(2) paper copies".
- Put "The manager must have:", "2.5 years of experience" and "3 years in the state" in section 4, each on its own line. Neither item is queued, though both are with "2 years". Reissue it with "7.5", and the preview lists no change, and the lead-in is still Met.

**3. An instruction for an attachment is carried out on the request's own section.**

    1. Timetable
    Proposals are due by March 5, 2027.
    2. Proposals
    Proposals must not exceed 20 pages.

    Attachment B - Draft Contract
    1. Term
    The contractor shall serve for two years.
    2. Insurance
    The contractor shall carry insurance.

The notice is:

    In Attachment B,
    Section 2 is deleted.

- Right: Insurance is deleted, or else nothing is applied. README.md says that an instruction may wrap, that a line below an unfinished one is only kept text, and that none is guessed at.
- Seen: the instruction is ticked, and **the 20-page limit leaves the request and the checklist**. Insurance stays. The preview shows the old text, with no warning.
- The same happens when the first line is "Attachment B is amended as follows:".

**4. Changes that a bidder asked for, and the client refused, are applied.** On the ticket's request:

    Q1. Would the City accept these changes?
    (a) Delete Section 2.3.
    (b) In Section 2.1, replace "20 pages" with "30 pages".
    A1. No.

- Right: the request doesn't change. README.md says that a line inside a question is only kept text.
- Seen: "2 of 2 instructions will be applied." "Fees must be fixed." leaves the checklist, and the limit becomes 30 pages.

**5. New text with words after its closing mark is still applied, and swallows the next instruction.** On the ticket's request, with straight or curly marks:

    Section 2.3 is amended to read:
    "Tier 1" means all charges.

    Section 2.1 is amended to read:
    Paper must be 8.5" x 11".

- Right: the first is refused, as the ticket asks, and the second is applied.
- Seen: "1 of 1 instruction will be applied." Section 2.3 becomes everything from `Tier 1" means` to `8.5" x 11`, with the second instruction inside it. Section 2.1 is neither changed nor reopened.

**6. An instruction is applied though its sentence goes on to limit it.** On the ticket's request: `Section 2.3 is deleted; however, this applies to small firms only.`

- Right: it's only kept text, since README.md says that the sentence has to end with the instruction.
- Seen: section 2.3 is deleted, and leaves the checklist.

**7. A time straight after a month is taken for the day.** One clause says "Tenders are due by 5 March 12:00.", and another "Tenders must be received by 12 March."

- Right: they're a pair, since the deadlines are a week apart.
- Seen: "No page limits or dates were found to disagree." The first is listed as "March 12:00". And "5 March 12 noon" is paired with "5 March", with a button that says "Work to March 12 noon".

**8. A quotation that begins with a quoted term is refused, for a reason that isn't so.** On the ticket's request, the line below "Section 2.3 is amended to read:" is `““Fees” means all charges.”`

- Right: it's applied, since nothing follows its closing mark.
- Seen: "Words follow the closing quotation mark of its new text." Nothing is lost, as it's kept and 2.3 is reopened.

### For the owner to decide

README.md names the first three, and is silent on the rest.

- **Should a definition that wraps after its term be refused too?** With `"Fees"` on one line and `means all charges.` on the next, section 2.3 still becomes "Fees", unless you untick the instruction.
- **Should unquoted new text stop at a blank line, even after a colon?** Amend 2.2 to "Each proposal must include:", with items (a) and (b) below it and blank lines between. All three old items leave the checklist. The two that the client kept come up as the addendum's, without their section or locations.
- **Should a pair's question lapse without a word?** Press "Ask the client" on a pair, and apply a notice whose question merely cites one of its sections. Your question is gone from Questions, and the preview doesn't say so. The pair is to settle again.
- **Should time zones count?** Deadlines of "2:00 p.m. Eastern" and "2:00 p.m. Pacific" on one day aren't paired, and the list of figures shows them alike.
- **Should closing the tab keep a location that's still being typed?** A reload keeps it, but closing the tab loses it.
- **Should a row leave a filter in the middle of a click?** Filter by To do, type a location, and click the tick of an entry further down. The rows move up, and that tick isn't taken.

## 2027-01-09, second review, at f9f8e16

The first review looked mostly at notices and locations, so I looked at tables, tick boxes, figures, citations, section edits, files and storage. I drove the built page in Chromium with about 140 inputs, and with 275 random requests, each then given a notice and a reissue. None crashed it. These held up: storage that's full (it warns, and a saved copy still rescues the work); keys pressed while a dialog is open; double clicks; undoing a notice; and a price table of 1,200 rows. With 12,090 pairs, or 150 items that all cite an attachment of 1,000 sentences, no step took over 6 seconds, though one amendment grew the second bid from 0.6 MB to 26 MB. I didn't try Excel, a phone or another browser.

The program hasn't changed, so bugs 1 to 8 are still open, and these are numbered on from them. Each was seen on the page.

### Bugs, worst first

**9. An amendment that ticks a box reopens nothing.** Mark both items background, since neither is asked for, and finish the sweep. Then reissue it with ☒ for each ☐.

    1. Bonds
    The bidder must supply each item that is checked below:
    ☐ Bid bond
    ☐ Performance bond

- Right: both are reopened, since SPEC.md says that an amendment reopens changed clauses.
- Seen: the preview lists no change, and says "Every verdict stands". Afterward the page says "Every sentence has been decided or read", and **neither bond is on the checklist**.
- The same happens when "☐ Attendance is mandatory." and "☒ Attendance is optional.", on two lines, swap their boxes.

**10. A table's figure can move to another row with nothing reopened.** This is a table with a cell on each line, which is how README.md says that one is read. Mark everything mandatory and met, and reissue it with the two limits swapped.

    4. Format
    The following page limits shall apply:
    Work plan
    10 pages
    Staffing plan
    5 pages

- Right: the limits are reopened, since the work plan's has been halved.
- Seen: the preview lists no change, and says "Every verdict stands". **All four entries are still Met**, and nothing is left to sweep.
- The same happens when scores of "60 points" and "40 points" are swapped, or when (a) and (c) change places in a list of criteria "in descending order of importance".
- Put both dates in bug 12's timetable back a week. The questions' new date, March 12, isn't reopened, and is Met, as the proposals' old date was.

**11. A table of scores is never queued or swept if its rows name later sections, and changes to it are hidden.** There's a tab before 60 and 40.

    1. Evaluation
    Proposals will be scored as follows:
    2.1 Technical approach	60
    2.2 Price	40
    2. Proposals
    2.1 Technical approach
    Describe your method.
    2.2 Price
    Fees must be fixed.

- Right: the two rows are queued, or at least swept, as SPEC.md says of all unflagged text. README.md's test for a contents page does fit them, but they aren't one.
- Seen: **neither row is in the queue or the sweep**. Reissue it with 30 and 70, and the preview lists no change and says "Every verdict stands". There's still nothing to read.

**12. A timetable under a lead-in loses what its dates are for, and hides a conflict.**

    1. Timetable
    The schedule is as follows:
    Questions due
    March 5, 2027
    Proposals due
    March 12, 2027
    2. Terms
    Proposals must be received by March 19, 2027.

- Right: March 12 and March 19 are a pair, as they are if the line "The schedule is as follows:" is left out.
- Seen: **there's no pair**. Both of the table's dates are listed as just "Date". Their cards and checklist entries have the lead-in and the date, and don't say what's due.

**13. Common ways of writing a limit or a deadline hide a conflict.** Put each row's clauses in two sections. Each should be a pair, and **none is**.

| One clause | The other | What the list of figures has for the first |
|-|-|-|
| Proposals, excluding the cover letter, resumes and appendices, must not exceed 20 pages. | Proposals are limited to 25 pages. | A limit for the appendix |
| Proposals must be on letter-size paper and must not exceed 20 pages. | The same | A limit for the letter |
| Proposals must not exceed 20 typewritten pages. | The same | Nothing |
| Proposals must not exceed twenty (20) 8 1/2" x 11" pages. | Proposals are limited to thirty (30) 8 1/2" x 11" pages. | `1/2" x 11" pages`, as for the other |
| Proposals are due by 4:00 p.m. on March 12, 2027, and questions by March 1, 2027. | Proposals must be received by 2:00 p.m. on March 12, 2027. | The day, with no time |
| Only valid proposals received by March 5, 2027 will be read. | Proposals must be received by March 12, 2027. | "Validity of the offer" |

The fourth row's first clause is also paired with "Proposals are limited to 20 pages.", which agrees with it. The question for the client then begins `Section 1 gives “1/2" x 11" pages”`.

**14. A citation is taken for another section, or is missed, so its clause isn't reopened.** Mark everything mandatory and met, and reissue it with "hourly" for "fixed".

    1. Forms
    Fees must follow Section 2 of the Draft Contract.
    2. Format
    Pages must be numbered.

    Attachment B - Draft Contract
    1. Name
    State your name.
    2. Price
    Fees must be fixed.

- Right: section 1's card shows the contract's Price, and is reopened. At the least, it doesn't show another clause.
- Seen: the card says "Refers to Section 2", and shows **"Pages must be numbered."** After the reissue, the entry is still Met.
- "Attachment B, Section 2" and "Section 2 in Attachment B" show that wrong clause too, beside the whole attachment. If the request has no section 2 of its own, the page says that the first one's is missing, and offers to ask the client for it.
- In the ticket's request, put U+200E before the number in section 3's "Section 2.3". It's an invisible mark that Word can put in a cross-reference. The card shows no citation, and when 2.3 is reworded, **section 3 is still Met**. Nor is it reopened if it says "Section No. 2.3" or "Sect. 2.3".

**15. Under a mandatory lead-in, only the first group of items is queued.**

    1. Contents
    Each proposal must include the following:
    Technical Volume
    (a) A cover letter.
    (b) A work plan.
    Cost Volume
    (a) A rate card.
    (b) A budget.

- Right: all four items are queued, as SPEC.md says of each item under a mandatory lead-in.
- Seen: "Technical Volume" and its two items are queued. "Cost Volume", the rate card and the budget are only in the sweep. It's the same with bullets.

### For the owner to decide

README.md names the first two, and is silent on the rest.

- **Should an obligation that ends two pages be queued?** If "A resume must be attached." ends 2.1 and 2.2, each just above a page number, it's taken for a footer. Neither is queued, and it's swept once, with no section.
- **Should the preview list a footer's new deadline?** When a footer's "Proposals are due March 5, 2027" becomes March 1, the preview lists no change, and only says that any changed footer is in the sweep.
- **Should a notice reopen an earlier notice's answer?** After "The answer to Question 1 in Addendum 1 is withdrawn.", that answer is still on the checklist, Met. The new sentence is queued.
- **Should "or" changing to "and" reopen the whole list?** When "(a) a bid bond; or" becomes "; and", (a) is reopened, but "(b) a letter of credit." keeps its verdict, though it's no longer a choice.
- **Should editing "SECTION III" take in its 3.1 and 3.2?** The box has only the heading's line. Paste the whole new section there, and the old 3.1 and 3.2 stay too, still Met.
- **Should a text file in Windows-1252 or UTF-16 open?** Word and Notepad can save both. The page says "That isn't a plain text file", and asks you to paste it.
