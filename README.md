# Is This a Requirement

A consultancy can lose a bid by overlooking one sentence in a long request for proposals. This page walks a proposal team through the client's request, one likely obligation at a time. It ends with a compliance checklist and a list of questions for the client. When the client amends the request, the page reopens the work that the change puts in doubt.

## Running it

The page is written in Stet, whose pages are experimental, and it has been tried only in Chromium. Run this in the project's folder, and open http://127.0.0.1:8080.

    stet run --watch

The page needs no server of its own. Your work is saved in the browser, and you can save it to a file to pass on. `stet release` writes the site to site/dist, and `stet prove && stet test` checks it.

## An example

Paste this request, and press **Find the obligations**.

    1. Timetable
    Proposals are due by March 5, 2027.
    2. Proposals
    2.1 Format
    Proposals must not exceed 20 pages.
    2.2 Content
    Each proposal must include:
    (a) A cover letter.
    (b) A work plan.
    3. Scoring
    Pages beyond the limit in Section 2.1 will not be read.
    The ferries run all year.

Five clauses come up, one after another. The cover letter and the work plan each have a card, below their lead-in, "Each proposal must include:". The last card also shows the section that it cites. Nothing flags "The ferries run all year.", so that waits on the **Sweep** screen.

Press M on each card to mark it mandatory. Then open **Checklist**, and tick all five entries.

| Section | Requirement | Status |
|-|-|-|
| 1 Timetable | Proposals are due by March 5, 2027. | Met |
| 2.1 Format | Proposals must not exceed 20 pages. | Met |
| 2.2(a) Content | Each proposal must include: (a) A cover letter. | Met |
| 2.2(b) Content | Each proposal must include: (b) A work plan. | Met |
| 3 Scoring | Pages beyond the limit in Section 2.1 will not be read. | Met |

Now the client sends a notice. Open **Amendments**, press **Paste a notice**, and paste this.

    In Section 2.1, replace "20 pages" with "25 pages".

Press **See what changes**, and then **Apply it**. Two clauses go back in the queue, and the checklist shows them as Reopened. One is the page limit, which now reads 25 pages and says "Changed by Addendum 1." The other is the clause in section 3, because it cites that limit. The other three are still Met.

For a longer request, press **Try it on a sample** on the first screen. The sample hides three obligations in its sweep.

## What's proved and what's only tested

Each main rule is partly proved, for every input, and partly only tested. The proofs share three gaps, and Known limits has cases where the first goes wrong.

- **Reading is guesswork.** The page guesses at a request's sentences, lists, sections, page breaks, citations and figures, and at a notice's instructions, questions and answers. The proofs hold for whatever it read. That it reads rightly is only tested.
- **Matching is guesswork too.** At an amendment, the page guesses which old clause each new one is. It's proved that no old clause is used twice, and that no verdict, tick or ruling stands on a match that it doubts. Picking the right one, and knowing when to doubt it, is only tested. Below, a clause is "new" or "removed" if it was given no match.
- **No proof covers what the page draws or saves,** or that it hands the rules the right bid, and none rules out a crash. Tests read back the screens, the downloads and the printout.

**Every checklist entry quotes the source exactly and gives its section.**

- Proved: Each clause that's marked mandatory or scored has one entry, even while it's reopened, and background text has none. The entry quotes its whole clause and each lead-in, exactly as the amended request or the notice has them, less any white space and page breaks at the ends. It gives the section's number and heading, and the verdict, owner and location. It says "Met" just when it's ticked and isn't reopened.
- Only tested: Its notes on conflicts and repeats.

**Each item under a mandatory lead-in is queued separately.**

- Proved: An item is in the queue, once, if any of its lead-ins was read as mandatory or you marked it so, even while that lead-in is reopened. The queue's count is zero just when everything in it has a verdict.

**An amendment reopens changed clauses and those that cite them.**

- Proved: A verdict or an entry's tick stands only if the clause's wording, lead-ins and headings are unchanged, and so are those of whatever it or its lead-ins cite. A sentence or an item that's new, is reworded or cites changed text is queued.
- Only tested: That a clause's wording leaves out only its numbering, line breaks and page breaks.

**An amendment loses none of your work on a clause without saying so.**

- Proved: A matched clause keeps its owner, question and location. It keeps its verdict too, unless it has changed, is a repeat, is a doubtful match, or is reopened by a notice's kept text. The record lists each verdict that's taken away, and each removed clause that had a verdict, a question or a location.
- Only tested: That nothing is reopened needlessly.

**Unflagged text stays available for a final sweep.**

- Proved: All the text is in the queue, above an item there, or in the sweep, even headings, headers and footers. Only page numbers, the contents page and applied instructions are left out. The sweep's count isn't zero while anything that the queue doesn't show is unread, and is zero once the whole sweep is ticked. Whatever an amendment adds or rewords is unread.
- Only tested: That a heading is ticked off with the text beside it, and that page breaks change nothing about how the other clauses are queued, paired or reopened.

**Conflicting page limits or dates come up as pairs.**

- Proved: Two figures, as they were read, are paired just when the list under Pairs calls for it.
- Only tested: Counting the days between two dates, and that a header's figures count once.

**A ruling settles only the pair that you saw.**

- Proved: Each pair has its own ruling, which lapses if either clause is changed or is reopened by kept text. The button that dismisses many pairs is offered just where more than three with one title are to settle. It counts them rightly, settles just those, and changes no other ruling.
- Only tested: That a ruling outlasts an amendment that leaves its clauses alone, and the title that a pair is given.

**Nothing in a notice is lost.**

- Proved: A notice is stored whole, and stays through later notices, reissues and edits. Apart from its page breaks and the instructions that were applied, all of it is in the queue, above an item there, or in the sweep.
- Only tested: That all of an applied instruction's new text reaches the request, and that its own words aren't queued, swept or paired. That your work on kept text outlasts a reissue, and that a blank or used name is refused.

**An instruction changes no text outside the place that it names.** Each edit is checked for that as it's made.

- Proved: An instruction is applied only if it's ticked, just one place was found, no attachment that was read as named above it has another, any new text isn't empty, and any old words were found once. One whose quotation was read as unclosed, or as having words after it, is refused. If none is applied, the request is as it was.
- Only tested: That the place is the one that the client meant, and what's written there. That the instructions which can be applied are, and in order.

**Kept text reopens what it cites, once.** Kept text is whatever a notice says besides the instructions that were applied.

- Proved: When its notice arrives, each clause that it cites, or that cites the same, loses its verdict and is no longer met. The cited clause keeps that text through later amendments. An entry that a notice adds or rewords says "Changed by" and the notice's name.
- Only tested: That nothing is reopened twice, and that no other entry says "Changed by".

**A location makes its entry met, and changes no other.** A location says where the proposal answers the entry.

- Proved: A location is what you typed, less the spaces at its ends. Giving one ticks the clause, clearing one unticks it, and unticking clears it. Nothing else changes, in that clause or any other. A new verdict keeps it.
- Only tested: That the screen, the total, the printout and the download agree, and that search, the filter and Undo work with it.

**No question for the client is dropped from the list.**

- Proved: The list has each question that you've written and each pair whose ruling is "Ask the client", once, and nothing else. The letter has the text of each.
- Only tested: How a pair's question is worded, the quotes in the letter, and offering a question for a missing reference.

**A repeat can't hide an obligation.**

- Proved: A repeat always names a clause that's mandatory or scored. After an amendment it names that clause's match, or is reopened. A reopened repeat is on the checklist.

These are proved too:

- Changing one clause's owner, question or ticks changes nothing else, except that unticking clears its location.
- A draft of one section can replace only a section that reads as it did when you picked it.
- Only an amendment can carry your work over to another text, and a bid is deleted only after you've confirmed it.

Whenever a text is read or a bid is loaded, the page checks that its clauses cover all the text, that none runs from the request into a notice, and that each repeat has an original. The proofs rest on that check.

A bid from an earlier version is read afresh at its next amendment (see Earlier bids). Of that step, it's proved only that your work on each clause stays on the same text.

## The screens

1. **Queue.** Each likely obligation comes up with its lead-in and any clause that it cites. Pick an owner, and mark it mandatory, scored, background or a repeat (M, S, B or R, and `?` lists the keys). Click any sentence in the request beside it to judge that one.
2. **Conflicts.** Page limits or dates that disagree come up in pairs. Work to one, ask the client, or dismiss the pair. The screen also lists each figure that was found, to check by eye.
3. **Sweep.** Read what wasn't flagged, and queue anything that was missed. Headings are there too, since one may be an obligation, and are ticked off with the text beside them.
4. **Checklist** and **Questions.** Say where the proposal answers each requirement, or just tick it. Filter, print or download the checklist, and copy or download the questions.
5. **Amendments.** Paste a notice of changes or the reissued request, or edit one section. You see what it will reopen before you apply it. Until then your draft is saved in this browser, though not in a saved copy.

## Reading a request

The page reads English plain text, so copy the text out of a PDF or a Word file. A line ends at a line feed, a vertical tab, U+0085, U+2028, U+2029 or a carriage return by itself, whether the text is pasted or comes from a file. A quote keeps those that are inside it. A form feed alone ends no line.

### Lists

**Each queued item has a card of its own, below its lead-ins.** A short lead-in such as "Bids shall include:" is shown with each of its items, and isn't queued by itself.

**Until the next numbered section, a list goes on at its next letter or number, whatever stands between.** A list of bullets goes on at its next bullet of the same kind, unless a heading or a new lead-in stands between.

- Any arrow, shape or dingbat is a bullet, and so is each of Word's. A letter may be written "(a)", "a)", "a.", "a.)", "4.1.a" or "4.1(a)", and the last two are shown as 4.1.a. A list that runs on in its sentence needs brackets, or else a colon and then bullets or semicolons.
- **Ticking or emptying a box changes its item's wording, and ticked and empty boxes make one list.** A box is one such as ☐, □, ☒, ☑, "[ ]", "[X]" or Word's. Changing any other bullet reopens nothing, and a ✓ or a ■ with no box around it is such a bullet.
- A short line with no full stop looks like a heading if it has capitals or follows a blank line, and so it ends a list of bullets.
- The lead-in of an inner list doesn't end them, if that list is indented, runs on in its sentence, or has other bullets inside a list that's queued.
- Where going on would leave an item out of the queue, flagged words just above it are its lead-in instead. Above a bullet, any such sentence will do. Above a letter or a number, it has to be a lead-in or a heading.
- In section 2, a "3. Final plan" that stands apart may be the next item or the next section. It's an item if "3." or a 2.4 comes later, or if "4." is the next line. Otherwise it's the section.
- Paragraphs that are numbered straight through a request, with no lead-in, keep to their own headings.

**In a list that has lost its bullets, a line that begins with a capital begins a new item,** unless the line above breaks off on a comma or on a word such as "the", "of" or "and". A line that ends in "; and" hasn't broken off.

- So an item that wraps in the middle of a name comes up as two cards, and items that end in commas come up as one.
- Below a long line, one that begins with a digit begins no item, so "3 references" shares that line's card.
- The list ends at a line that looks like a new lead-in, paragraph or section.

**A list goes on past a deleted item, and may begin at its second or third.** So "3." after item 1 is an item, if the request's numbering has passed 3 or goes on from before it afterward. Where the numbering doesn't say, it's an item if no more than two are missing and it's written like the item before it, and otherwise it's section 3.

- A list that runs on in its sentence may skip two letters. If one item is left, it needs a colon before its letter, and otherwise it's part of the sentence.
- Sections go on past a deleted one too. But one that has only a number such as "3." and no title may be read as an item, if it's left first, or after a numbered list or a longer gap. The preview then shows it reopened.

**In a numbered list, a line that extends its item's number is an inner item,** as 1.1 is under item 1, and the list goes on after it. It has its item as a lead-in, and a section such as 4.2(1)(1.1). **Where that number could also be the request's next section, it's that section unless the list goes on after it.** So in section 3, a 3.1 under a list's last item, item 3, is a section, and is swept unless its own words are flagged.

- The list goes on if its next item doesn't look like a heading, or has another on the line below. It also counts as going on if the request's numbering comes back, as when 4.3 comes after 5.1, even past other numbered lists that have their own lead-ins. With no lead-in, only that counts.
- An item that looks like a heading, has 5.1 on the line below, and has a number that the request has yet to reach, is section 5 by the same rule.
- "Item 1.1" cites the inner item of that number, in every list that has one. "Section 1.1" does only if there's no such section.

**A sentence that sounds mandatory and says "the following", "as follows" or "below" is a lead-in,** as if it ended in a colon, when the next line is the first of a lettered or numbered series inside the same section. That may be "A.", "1." or "(a)", or 4.2.1 in section 4.2, or what's left first once those are deleted.

- "Should" doesn't sound mandatory, so after it lines that look like headings are sections, and are swept.
- Before the request's first heading, "1." and "I." begin its sections.
- Above a bullet, such a sentence is a new lead-in too, and has a card of its own.

**Under a lead-in, two or more lines such as "Section 1 – Cover Letter", "Part A" or "Attachment B" are items,** and read as if they had bullets. They have to stand one straight after another, or else be sections or parts that count up from the first with no numbered line between. The request's own next section ends them, and none comes before its first heading.

**If a lead-in's items begin under a title, each later title with items straight below it is another group,** and is queued as the first is. A numbered section or a new lead-in ends the groups. So in a request with no numbered sections, a later heading with a list straight below it is a group too.

- A group's items need letters, numbers or bullets. A title that ends in a colon is a new lead-in, unless the first ended in one too.
- Below a long item with no full stop, a title is taken for the end of that item. The items below it are still queued.

**What's written under an item is part of it.** Text between two items is under the first. Text after the last item is under it only if the item before had some too, and then as far as the next heading, numbered section or item of an outer list. Each sentence under an item is in that item's section, and has the list's lead-in and the item as its lead-ins. So it's queued when the item is under a mandatory lead-in, and is reopened when either is reworded.

- A line that's only digits isn't such text, and stays in the sweep. Nor is an inner list with bullets or letters, if the item itself leads in to it.
- Between two letters or numbers, a line that looks like a heading is text, even "1. Name" or "Attachment A". After the last item it's a heading, and is swept with what follows it.
- **After a list's last item, a lead-in ends what's under that item if it isn't indented and its own list has the same kind of letters, numbers or bullets.** It's indented if it begins further in than the first list or that list's lead-in. "(a)", "(A)", "a." and "(i)" are four kinds. Here a lead-in ends in a colon, says "the following", "as follows" or "below", or has its list run on in its sentence. So an inner list that's lettered like its outer one, and has lost its indent, is swept unless its own lead-in is flagged.
- Until the next heading, any other lead-in and its list are under the last item. Such a chain stops growing at about 20 lead-ins, and no lists or sections nest deeper than that.
- The sentences of an item's own paragraph are all the item, and have just the list's lead-in. A line that's indented straight below the item's full stop is under it, even at the end of a list, unless the line above is long enough to have wrapped.

### Tables

A table's cells are read as lines, and its rows as a list with no bullets. **In such a list, a line that's only a date, a time or an amount is one row with the line above,** as if a tab stood between them. If the list begins with such a line, each goes with the line below. In a list of nothing but such lines, each is an item.

- An amount is a number, alone or with a currency, "%" or a common unit such as pages, points, copies or days. So "3 references", "Maximum 5 pages" and "TBD" are items of their own, and a bare page number in such a list joins a row.
- Only the list's first line says which way the rows go. So a table that has its dates first, under column titles, joins each date to the wrong line.
- Several such lines that begin a list, with no more after them, stay separate. So does a line that ends in a semicolon or a comma.
- A table needs a lead-in, unless it's a timetable, with dates or page limits in two of its rows. If a table with no lead-in both begins and ends with a line of words, its first may be a heading, and nothing is joined.

### Numbers that begin a line

A PDF may wrap a sentence just before "1.5", "(25)", "Section 6.2" or "Attachment B". **Below an unfinished line, such a number stays in the sentence, unless it carries on the request's numbering or its line looks like a heading.** The numbering may skip two numbers. So a sentence in 4.1 that wraps just before "4.2" is still cut there, unless the line above is a full one that ends in a word such as "Section" or "in". "Part 1" and "Section 1" are counted apart, and among subsections numbered 1.1 and 1.2, "Section 1.3" carries on nothing. Below a comma or a word such as "under", even the next part's or section's name stays in the sentence. A sentence that begins "Attachment B (Price Form) must…" doesn't begin that attachment.

### Parts

**If two parts use the same number, every section in a part names its part,** as one in an exhibit does: "Part 2, 2.1". Where no number is used in two parts, sections don't. A citation that names a part means that part's clause. One that names none means the clause in its own part, or else in every part that has the number.

- A part's heading is a line that begins with "Part" and a number, a capital letter or a Roman numeral. "Part One", "Volume 1" and "Section A" aren't parts, so numbers that they share are shown alike.
- A part runs to the next part or exhibit. An exhibit may have parts of its own. Lines that only list the parts, one straight after another, don't begin them.
- A citation names a part as in "paragraph 2.1 of Part 1", "in Part 1", "(Part 1)" or ", Part 1", or as in "Part 1, paragraph 2.1". It has to write it as the heading does, so "Part 2" doesn't find Part II, and its paragraph is reported as missing.

### Citations

A citation is a number after a word such as "Section", "Sec.", "paragraph" or "§", and may go on as a list or a range, as in "Sections 4.1 and 5" or "4.2(a) to (c)". A number such as 4.2 by itself is one only if there's such a section, and it's in brackets or follows a word such as "see", "in" or "by". A heading may cite too. In an attachment, "Section 1" is its own, and "Section 1 of the RFP" isn't. A reference by title alone, or to a table or a form, isn't followed.

A cited item comes with its lead-ins, and if two lists in a section each have an (a), both are cited.

An attachment's label may be written as B, “B”, No. 2, #2 or A-1, in its heading or in a citation. Exhibit A takes in Exhibit A-1.

### The contents page

**A contents page begins no section, and nor does a list of the attachments.**

- One with no dots or tabs before its page numbers is known by its title, "Contents", "Table of Contents" or "Index", and by its first heading coming again. Its lines are swept.
- A numbered line with dots or a tab before its last number is left out of the queue and the sweep only if a later heading has its number and first word, or if it has dots and is among such lines. Any other may be from a table of scores, so it's swept, or is queued if it's an item under a flagged lead-in.
- Two or more attachments in a row are a list if one is headed again later, or if the request's numbering goes on straight after them.

### Page breaks

A page break is a page number, with any lines that stand beside the page number, above or below it, on two or more pages. A request's other clauses, and the pairs between them, are read as if its page breaks weren't there. A quote may have one inside it, which is drawn faint wherever the quote is shown. Downloads have it as plain text. Each running header or footer comes up once, at the end of the sweep, under "Page header or footer". It's queued only if you queue it.

- A page number is a line that's "Page 3" or "- 3 -", or a short one that ends in "Page 3 of 40" and doesn't sound like an obligation. Its other words are a footer. A bare "3" isn't a page number.
- A header has to read the same each time, apart from spacing. One that's beside only one page number is ordinary text. So is one that changes on every page, and the copy at the top of a first page that has no number above it. If an amendment leaves a header on just one page, it becomes ordinary text, and may reopen what's around it.
- A line of the request's own that happens to stand beside two page numbers is taken for a header, unless it's a lone bullet or letter. Look for it in the sweep.
- Blank lines around a page break may be the edge of the page or the end of a paragraph. They don't end a sentence that's plainly unfinished. If they're on both sides of the break, they don't end a list either, so the line after a list may be queued as one more item.

## Pairs

**Two figures are a pair if they're in different clauses, they differ, and they're one of these.**

- They're for the same thing.
- One is a limit on the proposal, and the other is a limit on the technical proposal, or a greater limit on any part.
- One is a limit of ten pages or more for no known thing, and the other is a second such limit, or a limit on the proposal. So long limits on unrelated questions are paired too. A smaller limit for no known thing is only in the list of figures, and none is paired with a limit on a named part, such as the technical proposal.
- One is a proposal deadline, and the other is a date for no known thing, whose clause or lead-in says that something is due, submitted or received. They have to be 14 days apart or less, and may differ by the time of day alone. Days are counted on the calendar, and a date with no year is put in the nearest.

A date in digits is read in the order of most of the request's dates that can be read only one way, even in a notice, and otherwise month first. Midnight is the end of its day.

**A date or a limit in a header or a footer is listed and paired as any clause's is,** whether or not you've queued it. It counts once, however many pages have it, and a page number is never a figure. What it's for is guessed from its own line alone. If the first page has the header as ordinary text, it's listed there. A line that isn't read as a header or a footer (see Page breaks) counts on each page.

**Where one thing has more than three pairs to settle, one press marks them all "Not a conflict".** It says how many, leaves alone the pairs that you've ruled on and those for other things, and takes one Undo. Each is still its own ruling, so a pair that comes up later is to settle, and a thirteenth monthly report brings twelve more. Pairs are for one thing if they have the same title on the Conflicts screen, so a report's dates and its page limits are two things. A pair of limits on two different things has the title of the first.

**A ruling lapses for good at any change or kept text that would reopen either of its clauses,** and so does the question that it raised. The pair is then to settle again.

## The checklist

In the downloaded spreadsheet, a quote or a location that begins with `-`, `+`, `=` or `@` gets a `'` before it, so that Excel won't run it. So does a section or a location that Excel would turn into a number or a date, such as 4.10 or 3-4.

### Answered in

**Give a checklist entry a location, such as "Tab 3, p. 12", and it's met.** It's one line, without the spaces at its ends, and only spaces is no location. It's taken when you press Enter, leave the field, tick any entry, print or reload, and Escape drops what you've typed. Giving, changing or clearing one is one Undo, and changes no other entry.

- Clearing the location, or unticking the entry, leaves it To do with no location. An entry that has none can still be ticked, and typing only spaces there leaves its tick alone.
- A location stays with its clause as its owner does: through a new verdict, an amendment, a reload and a saved copy.
- **A reopened clause keeps its location, but loses its tick,** since what answered the old wording may not answer the new. Once it has a verdict again it's To do, until you tick it or type its location again. A location that you give while it's reopened counts as soon as it has a verdict.
- Search finds a location, the printout shows it whole, and the download has it in its last column. The screen, the printout and the download agree on each entry's location and status.

## Amendments

**A clause is reopened by a change to its wording, its lead-ins or its headings, or to a clause that it cites or repeats.** It stays reopened until it has a verdict, even if a later amendment changes it back.

- Renumbering or rewrapping reopens nothing, unless a sentence of an item comes to start a line, and so reads as text under it.
- Citations are followed for one step. If A cites B and B cites C, a change to C reopens B, and not A.
- If a clause is removed, the amendment's record has your work on it. The record leaves out a header or a footer, unless you've queued it, or given it a verdict, an owner or a question.

### Headings

**A clause has changed if any numbered section, part or attachment around it is retitled, or if it moves under different titles.** So retitling a chapter reopens every verdict in it. The card shows the old headings and the new.

- A section is around a clause even if the clause's number doesn't name it, as "SECTION III" or "PART 2" is around 3.1.
- A title is what follows the number, or else a heading on the line below. A line that has more than ten words, or reads as a sentence and ends in a full stop or a colon, is a title only if its words have capitals, or if it's as short as "3. Optional services."
- A heading with no number counts only as far as the next heading. So "OPTIONAL SERVICES" or "Part One" above "3.1 Surveys" can change without reopening anything, though it's swept again.
- New headings alone don't queue text that has no verdict. It's swept again, and what cites it is queued.

### Clauses with the same words

**Your work stays with the numbered paragraph or the item where you did it, even if that's renumbered. Where the page can't tell two clauses apart, it reopens them.**

- A paragraph is known first by the sentences that only it has. Next it's known by its number, if the client left a gap in the numbers or sent a notice whose replacements have no numbered text. Otherwise it's the one in its old place that shares the most words with it.
- A paragraph that's reworded where it stands is still that paragraph. But if over a third of its own words change, and none of its own sentences is left, those that it shares with other paragraphs are reopened. So "lead engineer" can become "chief engineer", but also "lead surveyor", with the resume still met.
- If a paragraph has both moved past others and had its opening reworded, its unchanged sentences come up as reopened or new.
- Paragraphs that read alike, and like sentences inside one, are told apart by what stands above them. If one is added or removed beside its twins, all that are left are reopened, and keep the old locations in order.
- A sentence that moves to another paragraph is reopened, unless it still follows the same sentence, as when a paragraph is split.

## Notices

On Amendments, press **Paste a notice**, and paste it or open its file. It's named "Addendum 1", then 2, and so on, counting every notice so far. You can change that before applying it, but not to a blank name, or to a used one in any capitals. The notice is one amendment, and one Undo.

### Instructions

**An instruction begins a line, after any number or bullet, and may wrap.** Its capitals, curly quotation marks, "hereby" and "in its entirety" make no difference.

| To | It says | Or else |
|-|-|-|
| Delete | Section 2.3 is deleted. / Delete Section 2.3. | "removed", "Remove" |
| Replace | Section 2.3 is deleted and replaced with the following: / Section 2.3 is amended to read: | "is replaced with", "is revised to read as follows", "Delete … and replace it with", "Replace … with", "Amend … to read" |
| Add | Add the following to the end of Section 2.3: | "Insert", "at the end of" |
| Change words | In Section 2.3, replace "old words" with "new words". | "change … to", "… is replaced with …", "Replace … with … in Section 2.3" |

Its sentence has to end there. Any other form is only kept text, such as "Section 2.3 is deleted from the scoring", "The last sentence of Section 2.3 is deleted" or two changes of words in one sentence. So is a line below an unfinished one, or inside a question.

**It names one section, item or attachment, and covers all that's under it.** The name may be "Section 2.2(c)", "item (c) of Section 2.2", "Section 1.1 of Part 2", "Attachment B, Section 1" and the like. It may add that place's title, but no other words. A named part is the only one looked in, and "Item 3" or "(c)" may be in any list.

**Below a heading, a lead-in or an unfinished line that names an attachment, an instruction that doesn't say which could mean two places.** If both the request and that attachment have its section, it isn't applied, unless it says "of Attachment B" or "of the RFP", or gives a title that only the request's has (but see Known limits). The attachment may be named by its label or its title. This holds to the end of the notice, whatever headings come later. An ordinary sentence, question or answer that names one doesn't count.

**New text that opens with a quotation mark runs to the closing one, and loses both. Any other runs to the next blank line, instruction, question or number of the notice's own.**

- It may begin after a blank line.
- If a word or a number follows the closing mark on the same line, as in `"Fees" means…`, the instruction isn't applied. Even "; and" counts, but punctuation alone is fine. If the line ends at the mark, what's quoted is all the new text. A change of words may still have another sentence after it.
- A number is the notice's own if it comes next after the notice's last, unless it comes again later or carries on a list in the new text. "4." straight below instruction 3 is new text only if it adds item 4 to a list, or is the title of the section 4 that's replaced. The instruction's own bullet counts as such a number, and so does a line that's worded like an instruction in an unknown form.
- What's replaced keeps its number and heading, unless the new text begins with that number. An item has a heading only if that's in capitals, as in "(a) Cover Letter", with text after it.
- A sentence that's added to an item joins its paragraph. Deleting renumbers nothing. An edit leaves the request's page breaks in, and may leave a blank line.
- A sentence stays whole when an instruction shortens its wrapped line, and may be put on one line for that.
- Old words match as whole words, across line and page breaks, and in any capitals. So "pages" is twice in "20 pages. Pages must…", and "five" isn't in "twenty-five". A full stop inside the last quotation mark is taken for the instruction's, unless the old words have one too.
- A notice's page breaks change nothing, and its header is known even on two pages. Blank lines around a break end a paragraph only if there are more on one side, or a heading in capitals comes next, and never in the middle of a sentence.

**Instructions apply in order, each to the text that the earlier ones left, and none is guessed at.** One isn't applied if its place is missing or could be two places, if its new text is missing, has no closing quotation mark or has words after that mark, or if its old words aren't there exactly once. The preview shows each with its old and new text, or why it can't be applied, and you can untick any. Those applied reopen what the same edits by hand would.

### Kept text

**The rest of the notice is kept, after the request, in sections that begin with its name.** That includes the instructions that weren't applied, each of which leads in to its new text. It's queued, swept and paired as any new text is, and its citations mean the request's clauses. A heading such as "Section 1 – Changes" cites section 1 only if their titles share a word.

- A question ("Q1.", "Question 1:", "Q:") with an answer ("A1.", "Answer:", "Response:") is that answer's lead-in, and has no card. An answer runs to the next blank line, instruction or question. It's one card, but a list in it is queued item by item. The answer has to come before the next question and, if both are numbered, have the same number. Otherwise both are ordinary text.
- Verdicts on whatever kept text cites are reopened, once, as are those on clauses that cite the same. A citation of something that's missing reopens nothing.
- From then on the cited clause's card shows that text, and so does the card of any clause that cites it. The text stays with its clause if a reissue renumbers that, and is itself reopened, since its number has come to mean something else.
- A later reissue or edit replaces only the request. Kept text stays, with your work on it, and no instruction is applied twice. So a reissue that leaves out a notice's changes takes them back.

**The record has the notice whole, and marks what was applied.** An applied instruction's own words aren't queued, swept or paired. If one reworded or added a clause, that clause's notes on the checklist and in the download say "Changed by" and the notice's name, until a reissue or an edit rewords it again.

## Saved bids

A bid that you don't name is called by its first clause, cut to 60 characters. Undo reaches back 100 steps, until the page is reloaded, another bid is opened or another tab saves. If two tabs change one bid at the same moment, the later save wins.

### Earlier bids

A bid that was saved by an earlier version opens with its clauses, sections and queue as they were. Only its next amendment reads it afresh, and queues the items that had been left out, so paste a request again if its sections look wrong. A clause isn't reopened just because its section, lead-ins or citations are now read differently, or because outer headings now count, but one that had been cut in two or run into another is, such as a table's row. So is one whose bullet, number or label had been taken for its words, with any clause that cites it. Figures are found afresh whenever a bid is opened, so it may have new pairs, and a pair is to settle again if one of its figures is now read differently.

## Known limits

**A change can go unnoticed.**

- A figure that begins a line can be taken for numbering, as in "1.5 Line spacing must be used." or "(5) references". Then changing it reopens nothing. An item such as "2.5 years of experience" can be taken for a section, and then it and the items after it may not be queued.
- Reordering a list reopens nothing, even one "in descending order of importance". Changing an item's "or" to "and" reopens only that item.
- A table of scores is taken for a contents page if its rows name later sections, as "2.1 Technical approach", a tab and "60" do. Then it isn't queued, swept or compared.
- "Section 2 of the Draft Contract" cites the request's own section 2, and so does "Attachment B, Section 2", along with the whole attachment. "Section No. 2.3", "Sect. 2.3" and a number after an invisible mark, such as U+200E, aren't followed.
- An obligation that ends two pages is taken for a footer. A footer's new deadline is swept, but isn't in the preview.
- A notice doesn't reopen an earlier notice's answer that it withdraws. When a ruling lapses, and a pair's question with it, neither the preview nor the record says so.

**A notice can be misread, so check its preview.**

- Numbered or lettered changes inside a bidder's question, such as "(a) Delete Section 2.3.", are applied even if the answer is no. So is "Section 2.3 is deleted; however, this applies to small firms only."
- New text with words after its closing mark, such as `"Tier 1" means all charges.`, can run on to a later mark, and swallow the next instruction. New text that opens with two quotation marks is refused.
- A definition that wraps straight after its quoted term becomes just that term. Unquoted new text stops at a blank line, even after a colon.
- Below an attachment's name, a title that only the request's section has doesn't settle an instruction if that title is just "Proposals". So "Section 2 (Proposals) is deleted." is refused if the attachment has a section 2 too.
- The preview gives no reason for passing over an instruction that's straight below an unfinished line.
- Deleting an item that begins a line of a run-on list can cut the next item in two, and so can shortening a line by hand.

**A conflict can be missed.**

- A time straight after a month, as in "5 March 12:00", is taken for the day. Time zones aren't read at all.
- Some wordings hide a limit or a deadline. "Proposals, excluding the cover letter, resumes and appendices, must not exceed 20 pages" is read as a limit on an appendix, and "20 typewritten pages" as no limit. A sentence with two dates gives neither a time, and "Only valid proposals received by March 5" is read as the offer's validity.

**Some things are awkward.**

- Closing the tab loses a location that's still being typed.
- Editing "SECTION III" doesn't take in its 3.1 and 3.2.
- A text file has to be in UTF-8, so paste any other.
- The request is read again after each instruction, so a preview of dozens on a hundred pages takes some seconds.

## The code

- `site/src/reading/` guesses at a request's line breaks, page breaks, structure, obligations, citations and figures, and at a notice's instructions, questions and answers. Begin with `reader.stet` for a request, and `kept_text.stet` for a notice.
- `site/src/rules/` has the rules and their claims, and `matching.stet` there says how old clauses are matched to new. `plain_bid.tests` and `plain_notice.tests` have the models. Neither folder has vars or views.
- `site/src/desk.stet` has the state, and `site/src/screens/` the views, each beside its styles and its tests.
- `site/src/testing/` has the helpers that tests share, and `site/src/example.tests` runs the example above. `proofs/` keeps the proofs that took a long search.

It uses Stet's look, data_table, panes, diff_view, undo, uploads, icons, avatar, dialog, toasts, menus, tooltips, shortcuts and combobox. An instruction's old and new text stand side by side without diff_view, since the list of changes below them has the redline. It leaves out data_table's grid, since a location should take one tap to edit, as the owner and the tick beside it do; tabs, since the screens are links that Back should follow; tree_view, since the request has to read as running text; and MultiSelect, since a clause has one owner, who takes one press to pick.
