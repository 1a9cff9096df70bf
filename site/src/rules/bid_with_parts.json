{"name":"Workshops","review":{"document":{"source":"PART 1 – INSTRUCTIONS\n1. Timetable\n1.1 Tenders must arrive by noon on March 5, 2027.\n2. Submission\n2.1 Tenders must be signed.\n2.2 Content\nTenders must include each of the sections below.\nA. Cover Letter\nIt must be signed by an officer.\nB. References\nThree public clients, with telephone numbers.\nPART 2 – SPECIFICATION\n1. Staff\n1.1 Tenders are due on March 6, 2027.\n2. Services\n2.1 The Supplier shall deliver six workshops.\n2.2 The Supplier shall report to the\nPage 2 of 3\nCouncil on the workshops in paragraph 2.1.\n2.3 Reports shall be signed as in paragraph 2.1 of Part 1.","clauses":[{"start":0,"page_breaks":[],"role":"heading","place":{"path":["1"],"heading":"INSTRUCTIONS"},"marker":"PART 1","is_first":true,"lead_ins":[],"citations":[]},{"start":24,"page_breaks":[],"role":"heading","place":{"path":["1","1"],"heading":"Timetable"},"marker":"1.","is_first":true,"lead_ins":[],"citations":[]},{"start":37,"page_breaks":[],"role":"sentence","place":{"path":["1","1"],"heading":"INSTRUCTIONS"},"marker":"1.1","is_first":true,"cue":"mandatory","lead_ins":[],"citations":[]},{"start":87,"page_breaks":[],"role":"heading","place":{"path":["2"],"heading":"Submission"},"marker":"2.","is_first":true,"lead_ins":[],"citations":[]},{"start":101,"page_breaks":[],"role":"sentence","place":{"path":["2","1"],"heading":"Submission"},"marker":"2.1","is_first":true,"cue":"mandatory","lead_ins":[],"citations":[]},{"start":129,"page_breaks":[],"role":"heading","place":{"path":["2","2"],"heading":"Content"},"marker":"2.2","is_first":true,"lead_ins":[],"citations":[]},{"start":141,"page_breaks":[],"role":"sentence","place":{"path":["2","2"],"heading":"Content"},"marker":"","is_first":true,"cue":"mandatory","lead_ins":[],"citations":[]},{"start":190,"page_breaks":[],"role":"heading","place":{"path":["2","2","A"],"heading":"Cover Letter"},"marker":"A.","is_first":true,"lead_ins":[],"citations":[]},{"start":206,"page_breaks":[],"role":"sentence","place":{"path":["2","2","A"],"heading":"Cover Letter"},"marker":"","is_first":true,"cue":"mandatory","lead_ins":[],"citations":[]},{"start":239,"page_breaks":[],"role":"heading","place":{"path":["2","2","B"],"heading":"References"},"marker":"B.","is_first":true,"lead_ins":[],"citations":[]},{"start":253,"page_breaks":[],"role":"sentence","place":{"path":["2","2","B"],"heading":"References"},"marker":"","is_first":true,"lead_ins":[],"citations":[]},{"start":299,"page_breaks":[],"role":"heading","place":{"path":["2"],"heading":"SPECIFICATION"},"marker":"PART 2","is_first":true,"lead_ins":[],"citations":[]},{"start":324,"page_breaks":[],"role":"heading","place":{"path":["2","1"],"heading":"Staff"},"marker":"1.","is_first":true,"lead_ins":[],"citations":[]},{"start":333,"page_breaks":[],"role":"sentence","place":{"path":["1","1"],"heading":""},"marker":"1.1","is_first":true,"cue":"mandatory","lead_ins":[],"citations":[]},{"start":371,"page_breaks":[],"role":"heading","place":{"path":["2"],"heading":"Services"},"marker":"2.","is_first":true,"lead_ins":[],"citations":[]},{"start":383,"page_breaks":[],"role":"sentence","place":{"path":["2","1"],"heading":"Services"},"marker":"2.1","is_first":true,"cue":"mandatory","lead_ins":[],"citations":[]},{"start":429,"page_breaks":[{"from":466,"to":478}],"role":"sentence","place":{"path":["2","2"],"heading":"Services"},"marker":"2.2","is_first":true,"cue":"mandatory","lead_ins":[],"citations":[{"label":"Paragraph 2.1","targets":[4,12,15]}]},{"start":521,"page_breaks":[],"role":"sentence","place":{"path":["2","3"],"heading":"Services"},"marker":"2.3","is_first":true,"cue":"mandatory","lead_ins":[],"citations":[{"label":"Paragraph 2.1","targets":[4,12,15]},{"label":"Part 1","targets":[0,1,2,13]}]}]},"marks":[{"owner":"","question":"","is_done":false,"is_raised":false,"is_swept":false},{"owner":"","question":"","is_done":false,"is_raised":false,"is_swept":false},{"verdict":"mandatory","owner":"","question":"","is_done":true,"is_raised":false,"is_swept":false},{"owner":"","question":"","is_done":false,"is_raised":false,"is_swept":false},{"verdict":"mandatory","owner":"","question":"","is_done":true,"is_raised":false,"is_swept":false},{"owner":"","question":"","is_done":false,"is_raised":false,"is_swept":false},{"verdict":"mandatory","owner":"","question":"","is_done":true,"is_raised":false,"is_swept":false},{"owner":"","question":"","is_done":false,"is_raised":false,"is_swept":false},{"verdict":"mandatory","owner":"Ana","question":"Which officer?","is_done":true,"is_raised":false,"is_swept":false},{"owner":"","question":"","is_done":false,"is_raised":false,"is_swept":false},{"owner":"","question":"","is_done":false,"is_raised":false,"is_swept":false},{"owner":"","question":"","is_done":false,"is_raised":false,"is_swept":false},{"owner":"","question":"","is_done":false,"is_raised":false,"is_swept":false},{"verdict":"mandatory","owner":"","question":"","is_done":true,"is_raised":false,"is_swept":false},{"owner":"","question":"","is_done":false,"is_raised":false,"is_swept":false},{"verdict":"mandatory","owner":"","question":"","is_done":true,"is_raised":false,"is_swept":false},{"verdict":"mandatory","owner":"","question":"","is_done":true,"is_raised":false,"is_swept":false},{"verdict":"mandatory","owner":"","question":"","is_done":true,"is_raised":false,"is_swept":false}]},"rulings":{"proposal deadline\nnoon on March 5, 2027: Tenders must arrive by noon on March 5, 2027.\nMarch 6, 2027: Tenders are due on March 6, 2027.\n1":"ask"},"amendments":[]}