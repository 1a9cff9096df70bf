TERN BAY FERRY AUTHORITY

Request for Proposals: Fare and Timetable Study

1. Introduction

1.1 Background
The Tern Bay Ferry Authority carries 2.4 million passengers a year between the mainland and six islands. Its fares were last reviewed in 2014, and its winter timetable is older than two of its boats.

1.2 Purpose
The Authority is looking for a consultant to study its fares and sailings, and to recommend changes that islanders can afford. The budget for the study is $340,000. Firms that have advised a private ferry operator in the bay since 2024 are outside the scope of this invitation.

2. Schedule

2.1 Key dates
Questions must be sent to the Procurement Officer by February 12, 2027.
Bidders must attend the site visit on February 5, 2027, aboard the 7:40 sailing to Skerry.
Proposals are due by 2:00 p.m. on March 5, 2027.

2.2 Contact
Bidders shall not contact any member of the Board about this request. The Procurement Officer is Maren Holt.

3. Scope of Work

3.1 Tasks
The Consultant shall:
(a) survey passengers on every route, in both summer and winter;
(b) model at least three fare structures, each showing its effect on:
    (i) island residents;
    (ii) freight customers;
(c) hold a public meeting on each island; and
(d) present its findings to the Board in person.

3.2 Deliverables
The final report is due on November 19, 2027. All reports must meet the accessibility standard in Attachment C. The Authority will supply ten years of ticket data.

3.3 Insurance
The Consultant must carry professional liability insurance of at least $1,000,000.

4. Proposal Format

4.1 Contents
Each proposal shall include:
(a) a cover letter signed by an officer of the firm;
(b) a work plan that covers every task in Section 3.1;
(c) résumés for key staff, of no more than two pages each;
(d) three references from public transport clients; and
(e) a certificate for the insurance described in Section 3.3.

4.2 Page limits
The technical proposal, excluding résumés, shall not exceed thirty (30) pages. Text should be set in 11-point type or larger.

4.3 Prices
Prices must be given on the form in Attachment A, in a separate file. Any mention of price in the technical proposal makes the whole bid void.

5. Evaluation

5.1 Criteria
Proposals will be scored on:
• understanding of island communities (30 points)
• the method for modeling fares (35 points)
• the experience of key staff (20 points)
• price (15 points)

5.2 Local firms
Preference will be given to teams with a member who lives on one of the islands.

6. Submission

6.1 Delivery
Proposals must be received through the Authority's portal no later than 2:00 p.m. on March 3, 2027. Pages beyond the limit in Section 4.2 will not be read. The cover letter must be signed by an officer of the firm.

6.2 Validity
Proposals must remain valid for 120 days. The Authority may cancel this request at any time.

Attachment A – Price Form

State a fixed price for each task in Section 3.1. Travel on the Authority's ferries is free.

Attachment B – Bidder's Declaration

The bidder confirms that its technical volume is limited to 25 pages. This declaration goes back to the Authority with the proposal, signed in ink.
