{"name":"Ferries","review":{"document":{"source":"1. Timetable\nProposals are due by March 5, 2027.\n2. Proposals\n2.1 Format\nProposals must not exceed 20 pages. Pages must be numbered.\n2.2 Content\nEach proposal must include:\n(a) A cover letter.\n(b) A work plan.\n(c) Three references.\n2.3 Price\nFees must be fixed.\n3. Scoring\nThe fee in Section 2.3 must be in dollars.","clauses":[{"start":0,"page_breaks":[],"role":"heading","place":{"path":["1"],"heading":"Timetable","outer_headings":[],"notice":""},"marker":"1.","is_first":true,"lead_ins":[],"citations":[]},{"start":13,"page_breaks":[],"role":"sentence","place":{"path":["1"],"heading":"Timetable","outer_headings":[],"notice":""},"marker":"","is_first":true,"cue":"mandatory","lead_ins":[],"citations":[]},{"start":49,"page_breaks":[],"role":"heading","place":{"path":["2"],"heading":"Proposals","outer_headings":[],"notice":""},"marker":"2.","is_first":true,"lead_ins":[],"citations":[]},{"start":62,"page_breaks":[],"role":"heading","place":{"path":["2","1"],"heading":"Format","outer_headings":["Proposals"],"notice":""},"marker":"2.1","is_first":true,"lead_ins":[],"citations":[]},{"start":73,"page_breaks":[],"role":"sentence","place":{"path":["2","1"],"heading":"Format","outer_headings":["Proposals"],"notice":""},"marker":"","is_first":true,"cue":"mandatory","lead_ins":[],"citations":[]},{"start":109,"page_breaks":[],"role":"sentence","place":{"path":["2","1"],"heading":"Format","outer_headings":["Proposals"],"notice":""},"marker":"","is_first":false,"cue":"mandatory","lead_ins":[],"citations":[]},{"start":133,"page_breaks":[],"role":"heading","place":{"path":["2","2"],"heading":"Content","outer_headings":["Proposals"],"notice":""},"marker":"2.2","is_first":true,"lead_ins":[],"citations":[]},{"start":145,"page_breaks":[],"role":"lead_in","place":{"path":["2","2"],"heading":"Content","outer_headings":["Proposals"],"notice":""},"marker":"","is_first":true,"cue":"mandatory","lead_ins":[],"citations":[]},{"start":173,"page_breaks":[],"role":"item","place":{"path":["2","2","(a)"],"heading":"Content","outer_headings":["Proposals"],"notice":""},"marker":"(a)","is_first":true,"lead_ins":[7],"citations":[]},{"start":193,"page_breaks":[],"role":"item","place":{"path":["2","2","(b)"],"heading":"Content","outer_headings":["Proposals"],"notice":""},"marker":"(b)","is_first":true,"lead_ins":[7],"citations":[]},{"start":210,"page_breaks":[],"role":"item","place":{"path":["2","2","(c)"],"heading":"Content","outer_headings":["Proposals"],"notice":""},"marker":"(c)","is_first":true,"lead_ins":[7],"citations":[]},{"start":232,"page_breaks":[],"role":"heading","place":{"path":["2","3"],"heading":"Price","outer_headings":["Proposals"],"notice":""},"marker":"2.3","is_first":true,"lead_ins":[],"citations":[]},{"start":242,"page_breaks":[],"role":"sentence","place":{"path":["2","3"],"heading":"Price","outer_headings":["Proposals"],"notice":""},"marker":"","is_first":true,"cue":"mandatory","lead_ins":[],"citations":[]},{"start":262,"page_breaks":[],"role":"heading","place":{"path":["3"],"heading":"Scoring","outer_headings":[],"notice":""},"marker":"3.","is_first":true,"cue":"scored","lead_ins":[],"citations":[]},{"start":273,"page_breaks":[],"role":"sentence","place":{"path":["3"],"heading":"Scoring","outer_headings":[],"notice":""},"marker":"","is_first":true,"cue":"mandatory","lead_ins":[],"citations":[{"label":"Section 2.3","targets":[11,12]}]}],"notices":[]},"marks":[{"owner":"","question":"","is_done":false,"is_raised":false,"is_swept":false},{"verdict":"mandatory","owner":"","question":"","is_done":false,"is_raised":false,"is_swept":false},{"owner":"","question":"","is_done":false,"is_raised":false,"is_swept":false},{"owner":"","question":"","is_done":false,"is_raised":false,"is_swept":false},{"verdict":"mandatory","owner":"","question":"","is_done":false,"is_raised":false,"is_swept":false},{"verdict":"mandatory","owner":"","question":"","is_done":false,"is_raised":false,"is_swept":false},{"owner":"","question":"","is_done":false,"is_raised":false,"is_swept":false},{"owner":"","question":"","is_done":false,"is_raised":false,"is_swept":false},{"verdict":"mandatory","owner":"","question":"","is_done":true,"is_raised":false,"is_swept":false},{"verdict":"mandatory","owner":"","question":"","is_done":false,"is_raised":false,"is_swept":false},{"verdict":"mandatory","owner":"","question":"","is_done":false,"is_raised":false,"is_swept":false},{"owner":"","question":"","is_done":false,"is_raised":false,"is_swept":false},{"verdict":"mandatory","owner":"","question":"","is_done":false,"is_raised":false,"is_swept":false},{"owner":"","question":"","is_done":false,"is_raised":false,"is_swept":false},{"verdict":"mandatory","owner":"","question":"","is_done":false,"is_raised":false,"is_swept":false}]},"rulings":{},"amendments":[],"traces":[]}
