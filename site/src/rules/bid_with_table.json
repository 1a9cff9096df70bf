{"name":"Ferries","review":{"document":{"source":"1. Format\nThe following page limits shall apply:\nWork plan\n10 pages\nStaffing plan\n5 pages\n2. Bonds\nBids must include:\n☒ A proposal of at most 20 pages\n☒ Bid bond\n3. Forms\nBids must include:\n[X] Tax form\n4. Length\nProposals must not exceed 25 pages.","clauses":[{"start":0,"page_breaks":[],"role":"heading","place":{"path":["1"],"heading":"Format","outer_headings":[],"notice":""},"marker":"1.","is_first":true,"lead_ins":[],"citations":[]},{"start":10,"page_breaks":[],"role":"lead_in","place":{"path":["1"],"heading":"Format","outer_headings":[],"notice":""},"marker":"","is_first":true,"cue":"mandatory","lead_ins":[],"citations":[]},{"start":49,"page_breaks":[],"role":"item","place":{"path":["1"],"heading":"Format","outer_headings":[],"notice":""},"marker":"","is_first":true,"lead_ins":[1],"citations":[]},{"start":59,"page_breaks":[],"role":"item","place":{"path":["1"],"heading":"Format","outer_headings":[],"notice":""},"marker":"","is_first":true,"cue":"expected","lead_ins":[1],"citations":[]},{"start":68,"page_breaks":[],"role":"item","place":{"path":["1"],"heading":"Format","outer_headings":[],"notice":""},"marker":"","is_first":true,"lead_ins":[1],"citations":[]},{"start":82,"page_breaks":[],"role":"item","place":{"path":["1"],"heading":"Format","outer_headings":[],"notice":""},"marker":"","is_first":true,"cue":"expected","lead_ins":[1],"citations":[]},{"start":90,"page_breaks":[],"role":"heading","place":{"path":["2"],"heading":"Bonds","outer_headings":[],"notice":""},"marker":"2.","is_first":true,"lead_ins":[],"citations":[]},{"start":99,"page_breaks":[],"role":"lead_in","place":{"path":["2"],"heading":"Bonds","outer_headings":[],"notice":""},"marker":"","is_first":true,"cue":"mandatory","lead_ins":[],"citations":[]},{"start":118,"page_breaks":[],"role":"item","place":{"path":["2"],"heading":"Bonds","outer_headings":[],"notice":""},"marker":"☒","is_first":true,"cue":"expected","lead_ins":[7],"citations":[]},{"start":153,"page_breaks":[],"role":"item","place":{"path":["2"],"heading":"Bonds","outer_headings":[],"notice":""},"marker":"☒","is_first":true,"lead_ins":[7],"citations":[]},{"start":166,"page_breaks":[],"role":"heading","place":{"path":["3"],"heading":"Forms","outer_headings":[],"notice":""},"marker":"3.","is_first":true,"lead_ins":[],"citations":[]},{"start":175,"page_breaks":[],"role":"lead_in","place":{"path":["3"],"heading":"Forms","outer_headings":[],"notice":""},"marker":"","is_first":true,"cue":"mandatory","lead_ins":[],"citations":[]},{"start":194,"page_breaks":[],"role":"item","place":{"path":["3"],"heading":"Forms","outer_headings":[],"notice":""},"marker":"","is_first":true,"lead_ins":[11],"citations":[]},{"start":207,"page_breaks":[],"role":"heading","place":{"path":["4"],"heading":"Length","outer_headings":[],"notice":""},"marker":"4.","is_first":true,"lead_ins":[],"citations":[]},{"start":217,"page_breaks":[],"role":"sentence","place":{"path":["4"],"heading":"Length","outer_headings":[],"notice":""},"marker":"","is_first":true,"cue":"mandatory","lead_ins":[],"citations":[]}],"notices":[]},"marks":[{"owner":"","question":"","is_done":false,"location":"","is_raised":false,"is_swept":false},{"owner":"","question":"","is_done":false,"location":"","is_raised":false,"is_swept":false},{"verdict":"mandatory","owner":"","question":"","is_done":true,"location":"","is_raised":false,"is_swept":false},{"verdict":"mandatory","owner":"","question":"","is_done":true,"location":"Tab 2","is_raised":false,"is_swept":false},{"verdict":"mandatory","owner":"","question":"","is_done":true,"location":"","is_raised":false,"is_swept":false},{"verdict":"mandatory","owner":"","question":"","is_done":true,"location":"","is_raised":false,"is_swept":false},{"owner":"","question":"","is_done":false,"location":"","is_raised":false,"is_swept":false},{"owner":"","question":"","is_done":false,"location":"","is_raised":false,"is_swept":false},{"verdict":"mandatory","owner":"","question":"","is_done":true,"location":"","is_raised":false,"is_swept":false},{"verdict":"mandatory","owner":"","question":"","is_done":true,"location":"","is_raised":false,"is_swept":false},{"owner":"","question":"","is_done":false,"location":"","is_raised":false,"is_swept":false},{"owner":"","question":"","is_done":false,"location":"","is_raised":false,"is_swept":false},{"verdict":"mandatory","owner":"","question":"","is_done":true,"location":"","is_raised":false,"is_swept":false},{"owner":"","question":"","is_done":false,"location":"","is_raised":false,"is_swept":false},{"verdict":"mandatory","owner":"","question":"","is_done":true,"location":"","is_raised":false,"is_swept":false}]},"rulings":{"unnamed\n10 pages: 10 pages\n20 pages: A proposal of at most 20 pages\n1":"ask","unnamed\n10 pages: 10 pages\n25 pages: Proposals must not exceed 25 pages.\n1":"ask","proposal\n20 pages: A proposal of at most 20 pages\n25 pages: Proposals must not exceed 25 pages.\n1":"ask"},"amendments":[],"traces":[]}
