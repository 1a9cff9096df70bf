# Is This a Requirement

A page that walks a proposal team through a client's request, one obligation at a time, and ends with a compliance checklist and a list of questions for the client. It has no server. Your work is saved in the browser, and can be saved to a file to pass on.

It's written in Stet, whose pages are experimental. It has been tried only in Chromium.

    stet run --watch    # serves it at http://127.0.0.1:8080
    stet prove && stet test
    stet release        # writes the site to site/dist

## Using it

Paste a request, or press **Try it on a sample**.

1. **Queue.** Each likely obligation comes up with its lead-in and any clause that it cites. Pick an owner, and mark it mandatory, scored, background or a repeat (M, S, B or R, and `?` lists the keys). Click any sentence in the request beside it to judge that one.
2. **Conflicts.** Page limits or dates that disagree come up in pairs. Work to one, ask the client, or dismiss the pair.
3. **Sweep.** Read what wasn't flagged, and queue anything that was missed. Headings are there too, since one may be an obligation, and are ticked off with the text beside them. The sample hides three obligations there.
4. **Checklist** and **Questions.** Filter, tick, print or download the one, and copy or download the other.
5. **Amendments.** Paste the reissued request, or edit one section. You see what it will reopen before you apply it.

## The rules that it keeps

Dividing a request into sentences, lists and sections is guesswork. The proofs hold for whatever division is made, and don't say that it's the right one.

| Rule | What's proved | What's only tested |
|-|-|-|
| Every checklist entry quotes the source exactly and gives its section. | An entry's quote and lead-ins are each an unbroken piece of the pasted text, and it names the section that its clause was read to be in. Every clause that's marked mandatory or scored has an entry, even while it's reopened. | That the section was read rightly, and that parts don't share one. Tests draw parts and their numbers. The table and the download. |
| Each item under a mandatory lead-in is queued separately. | A clause is in the queue, once, if any of its lead-ins was read as mandatory or has been marked so. | Finding the items, the text under them, their lead-ins and the mandatory words. Tests draw lists and what stands between their items. |
| An amendment reopens changed clauses and those that cite them. | A verdict stands only if the clause's wording, lead-ins, heading and cited text are all as they were. A sentence or an item that's new, reworded, or cites changed text is queued. A matched clause keeps its owner and question, and if nothing about it changed, its verdict, unless it's a repeat. A mandatory or scored clause with no match is reported as removed. | Finding citations and the parts that they mean, matching old clauses to new, and leaving numbers, line breaks and page breaks out of the comparison. Reading an earlier bid afresh before it's compared. |
| Page breaks change nothing about what's queued, paired or reopened. | Each header or footer that was found is in the queue or in the sweep. | Finding page breaks, and that a request reads the same without them. Tests draw requests and break them at random. That one inside a quote is drawn faint. |
| Unflagged text stays available for a final sweep. | Every byte of the source is in a clause or its page breaks, which is checked each time that a request is read or loaded. Every sentence, item, heading, header and footer is in the queue or in the sweep, and the count of what's unread isn't zero while one that isn't queued is unread. A bare lead-in is in the sweep, or above an item that's queued. Whatever an amendment adds or rewords is unread. | Telling page numbers and the contents page from the rest. They alone are left out, and are always in the request beside the queue. That a heading needs no tick of its own. |
| Conflicting page limits or dates come up as pairs. | Two figures in different clauses are paired if they were read as being for the same thing and as differing, or as a proposal deadline and something unnamed that's due near it. Equal figures never are. | Finding the figures, guessing what each is for and whether it's due, and comparing dates, which includes counting the 14 days. The Conflicts screen lists them all, to check by eye. |
| A repeat can't hide an obligation. | A repeat always names a clause that's mandatory or scored. | |

No proof covers what the page draws or saves. Page tests read back the screens and the downloads. Printing isn't tested.

## Lists

**Until the next numbered section, a list goes on at its next letter or number, whatever stands between.** A list of bullets goes on at its next bullet of the same kind, unless a heading or a new lead-in stands between.

- A short line with no full stop looks like a heading if it has capitals or follows a blank line, and so it ends a list of bullets.
- The lead-in of an inner list doesn't end them, if that list is indented, runs on in its sentence, or has other bullets inside a list that's queued.
- Where going on would leave an item out of the queue, flagged words just above it are its lead-in instead. Above a bullet, any such sentence will do. Above a letter or a number, it has to be a lead-in or a heading.
- In section 2, a "3. Final plan" that stands apart may be the next item or the next section. It's an item if "3." or a 2.4 comes later, or if "4." is the next line. Otherwise it's the section.
- Paragraphs that are numbered straight through a request, with no lead-in, keep to their own headings.

**A sentence that sounds mandatory and says "the following", "as follows" or "below" is a lead-in,** as if it ended in a colon, when the next line is the first of a lettered or numbered series inside the same section. That may be "A.", "1." or "(a)", or 4.2.1 in section 4.2.

- "Should" doesn't sound mandatory, so after it lines that look like headings are still sections, and are swept.
- Before the request's first heading, "1." and "I." begin its sections.
- Above a bullet, such a sentence is a new lead-in too, and has a card of its own.

**What's written under an item is part of it.** Text between two items is under the first. Text after the last item is under it only if the item before had some too, and then as far as the next heading, numbered section or item of an outer list. Each sentence under an item is in that item's section, and has the list's lead-in and the item as its lead-ins. So it's queued when the item is under a mandatory lead-in, and is reopened when either is reworded. The item keeps its own card.

- A line that's only digits isn't such text, and stays in the sweep. Nor is an inner list with bullets or letters, if the item itself leads in to it.
- Between two letters or numbers, a line that looks like a heading is text, even "1. Name" or "Attachment A". After the last item it's a heading, and is swept with what follows it.
- Until that heading, even a new lead-in and its list are under the last item. Such a chain stops growing at about 20 lead-ins.
- The sentences of an item's own paragraph are all the item, and have just the list's lead-in. A line that's indented straight below the item's full stop is under it, even at the end of a list, unless the line above is long enough to have wrapped.

## Parts

**If two parts use the same number, every section in a part names its part,** as one in an exhibit does: "Part 2, 2.1". Where no number is used in two parts, sections don't. A citation that names a part means that part's clause. One that names none means the clause in its own part, or else in every part that has the number.

- A part's heading is a line that begins with "Part" and a number, a capital letter or a Roman numeral. "Part One", "Volume 1" and "Section A" aren't parts, so numbers that they share are still shown alike.
- A part runs to the next part or exhibit. An exhibit may have parts of its own. Lines that only list the parts, one straight after another, don't begin them.
- A citation names a part as in "paragraph 2.1 of Part 1", "in Part 1", "(Part 1)" or ", Part 1", or as in "Part 1, paragraph 2.1". It has to write it as the heading does, so "Part 2" doesn't find Part II, and its paragraph is reported as missing.

## Page breaks

A page break is a page number, with any lines that stand beside the page number, above or below it, on two or more pages. A request is read as if its page breaks weren't there. A quote is still what you pasted, so it may have one inside it, which is drawn faint wherever the quote is shown. Downloads have it as plain text. Each running header or footer comes up once, at the end of the sweep, under "Page header or footer". It's queued only if you queue it.

- A page number is a line that's "Page 3" or "- 3 -", or a short one that ends in "Page 3 of 40" and doesn't sound like an obligation. Its other words are a footer. A bare "3" isn't a page number.
- A header has to read the same each time, apart from spacing. One that's beside only one page number is ordinary text. So is one that changes on every page, and the copy at the top of a first page that has no number above it. If an amendment leaves a header on just one page, it becomes ordinary text, and may reopen what's around it.
- A line of the request's own that happens to stand beside two page numbers is taken for a header, unless it's a lone bullet or letter. Look for it in the sweep.
- Blank lines around a page break may be the edge of the page or the end of a paragraph. They don't end a sentence that's plainly unfinished. If they're on both sides of the break, they don't end a list either, so the line after a list may be queued as one more item.

## Earlier bids

A bid that was saved by an earlier version opens with its clauses, sections and queue as they were. Its next amendment reads it afresh, and queues the items that had been left out. A clause isn't reopened just because its section, lead-ins or citations are now read differently, but one that had been cut in two or run into another is.

## Choices where the brief was silent

- Renumbering or rewrapping a clause doesn't reopen it, unless a sentence of an item comes to start a line, and so reads as text under it. A change to its lead-in or its heading does, and so does a change to the clause that it repeats.
- Citations are followed for one step. If A cites B and B cites C, a change to C reopens B, and not A.
- A short lead-in such as "Bids shall include:" is shown with each of its items, and isn't queued by itself.
- In a list that has lost its bullets, a line that begins with a capital begins a new item, unless the line above breaks off on a comma or on a word such as "the", "of" or "and". A line that ends in "; and" hasn't broken off. So an item that wraps in the middle of a name comes up as two cards, and items that end in commas come up as one. The list ends at a line that looks like a new lead-in, paragraph or section. A timetable is such a list, and needs no lead-in if two of its rows have dates.
- Where a clause or its lead-in says that something is due, submitted or received, and the page can't tell what its date is for, that date is paired with each proposal deadline that differs from it by 14 days or less, including by the time of day alone. Days are counted on the calendar, and a date with no year is put in the nearest. As with every pair, the two have to be in different clauses.
- A numbered line that ends in a number is taken for part of the contents page only if dots lead to the number, or the request has such a heading.
- Reopening a clause clears its "Met" tick. A ruling on a conflict, with the question that it raised, lapses if either clause is reworded.
- An amendment is given as the new text. A notice such as "delete 4.2 and insert…" isn't interpreted, so make its changes in the section.
- It reads English plain text. Copy the text out of a PDF or a Word file. A table's cells are read as lines.
- In the spreadsheet, a quote that begins with `-`, `+`, `=` or `@` gets a `'` before it, so that Excel won't run it.
- Undo reaches back 100 steps, until the page is reloaded, another bid is opened or another tab saves. If two tabs change one bid at the same moment, the later save wins.

## The code

- `site/src/reading/` guesses at a request's page breaks, structure, obligations, citations and figures.
- `site/src/rules/` has the rules and their claims. Neither folder has vars or views.
- `site/src/desk.stet` has the state, and `site/src/screens/` the views, each beside its styles and its tests.

It uses Stet's look, data_table, panes, diff_view, undo, uploads, icons, avatar, dialog, toasts, menus, tooltips, shortcuts and combobox. It leaves out tabs, since the screens are links that Back should follow; tree_view, since the request has to read as running text; and MultiSelect, since a clause has one owner, who takes one press to pick.
