{"name":"Alder Creek","review":{"document":{"source":"4.1 Length\nThe technical proposal, with all of its charts and tables, must be no longer than\nPage 2 of 12\nthirty pages.\nPage 3 of 12\nCity of Alder Creek\nPages must be numbered.\n4.2 Copies\nThe Consultant shall deliver ten printed copies of the final report to the\nPage 4 of 12\nCity of Alder Creek\nClerk within 30 days.\n4.3 Price\nThe fee must cover all that's in Section 4.1.\nThe technical proposal is limited to 25 pages.","clauses":[{"start":0,"role":"heading","place":{"path":["4","1"],"heading":"Length"},"marker":"4.1","is_first":true,"lead_ins":[],"citations":[]},{"start":11,"role":"sentence","place":{"path":["4","1"],"heading":"Length"},"marker":"","is_first":true,"cue":"mandatory","lead_ins":[],"citations":[]},{"start":120,"role":"page_mark","place":{"path":["4","1"],"heading":"Length"},"marker":"","is_first":true,"lead_ins":[],"citations":[]},{"start":133,"role":"heading","place":{"path":["4","1"],"heading":"City of Alder Creek"},"marker":"","is_first":true,"lead_ins":[],"citations":[]},{"start":153,"role":"sentence","place":{"path":["4","1"],"heading":"City of Alder Creek"},"marker":"","is_first":true,"cue":"mandatory","lead_ins":[],"citations":[]},{"start":177,"role":"heading","place":{"path":["4","2"],"heading":"Copies"},"marker":"4.2","is_first":true,"lead_ins":[],"citations":[]},{"start":188,"role":"sentence","place":{"path":["4","2"],"heading":"Copies"},"marker":"","is_first":true,"cue":"mandatory","lead_ins":[],"citations":[]},{"start":263,"role":"page_mark","place":{"path":["4","2"],"heading":"Copies"},"marker":"","is_first":true,"lead_ins":[],"citations":[]},{"start":276,"role":"heading","place":{"path":["4","2"],"heading":"City of Alder Creek"},"marker":"","is_first":true,"lead_ins":[],"citations":[]},{"start":296,"role":"sentence","place":{"path":["4","2"],"heading":"City of Alder Creek"},"marker":"","is_first":true,"lead_ins":[],"citations":[]},{"start":318,"role":"heading","place":{"path":["4","3"],"heading":"Price"},"marker":"4.3","is_first":true,"lead_ins":[],"citations":[]},{"start":328,"role":"sentence","place":{"path":["4","3"],"heading":"Price"},"marker":"","is_first":true,"cue":"mandatory","lead_ins":[],"citations":[{"label":"Section 4.1","targets":[0,1,3,4]}]},{"start":374,"role":"sentence","place":{"path":["4","3"],"heading":"Price"},"marker":"","is_first":true,"cue":"mandatory","lead_ins":[],"citations":[]}]},"marks":[{"owner":"","question":"","is_done":false,"is_raised":false,"is_swept":false},{"verdict":"mandatory","owner":"","question":"","is_done":true,"is_raised":false,"is_swept":false},{"owner":"","question":"","is_done":false,"is_raised":false,"is_swept":false},{"owner":"","question":"","is_done":false,"is_raised":false,"is_swept":false},{"verdict":"mandatory","owner":"Ana","question":"","is_done":true,"is_raised":false,"is_swept":false},{"owner":"","question":"","is_done":false,"is_raised":false,"is_swept":false},{"verdict":"mandatory","owner":"","question":"","is_done":true,"is_raised":false,"is_swept":false},{"owner":"","question":"","is_done":false,"is_raised":false,"is_swept":false},{"owner":"","question":"","is_done":false,"is_raised":false,"is_swept":false},{"owner":"","question":"","is_done":false,"is_raised":false,"is_swept":false},{"owner":"","question":"","is_done":false,"is_raised":false,"is_swept":false},{"verdict":"mandatory","owner":"","question":"Is tax included?","is_done":true,"is_raised":false,"is_swept":false},{"verdict":"mandatory","owner":"","question":"","is_done":true,"is_raised":false,"is_swept":false}]},"rulings":{"technical proposal\nthirty pages: The technical proposal, with all of its charts and tables, must be no longer than Page 2 of 12 thirty pages.\n25 pages: The technical proposal is limited to 25 pages.\n1":"ask"},"amendments":[]}
