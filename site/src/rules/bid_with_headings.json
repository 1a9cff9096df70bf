{"name":"Surveys","review":{"document":{"source":"3. Optional Services\n3.1 Surveys\nThe Consultant shall survey 400 residents.\n3.2 Workshops\nThe Consultant shall hold three workshops.\n4. Proposals\n4.1 Length\nProposals must fit 25 pages.\nProposals must fit 20 pages.\n4.2 Price\nThe fee must cover the work in Section 3.1.\n4.3 Content\nEach proposal must include:\n1. A cover letter.\n1.1 The name of the firm.\n2. A work plan.","clauses":[{"start":0,"page_breaks":[],"role":"heading","place":{"path":["3"],"heading":"Optional Services"},"marker":"3.","is_first":true,"lead_ins":[],"citations":[]},{"start":21,"page_breaks":[],"role":"heading","place":{"path":["3","1"],"heading":"Surveys"},"marker":"3.1","is_first":true,"lead_ins":[],"citations":[]},{"start":33,"page_breaks":[],"role":"sentence","place":{"path":["3","1"],"heading":"Surveys"},"marker":"","is_first":true,"cue":"mandatory","lead_ins":[],"citations":[]},{"start":76,"page_breaks":[],"role":"heading","place":{"path":["3","2"],"heading":"Workshops"},"marker":"3.2","is_first":true,"lead_ins":[],"citations":[]},{"start":90,"page_breaks":[],"role":"sentence","place":{"path":["3","2"],"heading":"Workshops"},"marker":"","is_first":true,"cue":"mandatory","lead_ins":[],"citations":[]},{"start":133,"page_breaks":[],"role":"heading","place":{"path":["4"],"heading":"Proposals"},"marker":"4.","is_first":true,"lead_ins":[],"citations":[]},{"start":146,"page_breaks":[],"role":"heading","place":{"path":["4","1"],"heading":"Length"},"marker":"4.1","is_first":true,"lead_ins":[],"citations":[]},{"start":157,"page_breaks":[],"role":"sentence","place":{"path":["4","1"],"heading":"Length"},"marker":"","is_first":true,"cue":"mandatory","lead_ins":[],"citations":[]},{"start":186,"page_breaks":[],"role":"sentence","place":{"path":["4","1"],"heading":"Length"},"marker":"","is_first":true,"cue":"mandatory","lead_ins":[],"citations":[]},{"start":215,"page_breaks":[],"role":"heading","place":{"path":["4","2"],"heading":"Price"},"marker":"4.2","is_first":true,"lead_ins":[],"citations":[]},{"start":225,"page_breaks":[],"role":"sentence","place":{"path":["4","2"],"heading":"Price"},"marker":"","is_first":true,"cue":"mandatory","lead_ins":[],"citations":[{"label":"Section 3.1","targets":[1,2]}]},{"start":269,"page_breaks":[],"role":"heading","place":{"path":["4","3"],"heading":"Content"},"marker":"4.3","is_first":true,"lead_ins":[],"citations":[]},{"start":281,"page_breaks":[],"role":"lead_in","place":{"path":["4","3"],"heading":"Content"},"marker":"","is_first":true,"cue":"mandatory","lead_ins":[],"citations":[]},{"start":309,"page_breaks":[],"role":"item","place":{"path":["4","3","1"],"heading":"Content"},"marker":"1.","is_first":true,"lead_ins":[12],"citations":[]},{"start":328,"page_breaks":[],"role":"sentence","place":{"path":["1","1"],"heading":""},"marker":"1.1","is_first":true,"lead_ins":[],"citations":[]},{"start":354,"page_breaks":[],"role":"sentence","place":{"path":["2"],"heading":""},"marker":"2.","is_first":true,"lead_ins":[],"citations":[]}]},"marks":[{"owner":"","question":"","is_done":false,"is_raised":false,"is_swept":false},{"owner":"","question":"","is_done":false,"is_raised":false,"is_swept":false},{"verdict":"mandatory","owner":"Ana","question":"Which residents?","is_done":true,"is_raised":false,"is_swept":false},{"owner":"","question":"","is_done":false,"is_raised":false,"is_swept":false},{"owner":"","question":"","is_done":false,"is_raised":false,"is_swept":false,"reopening":{"cause":{"amended":[1,{"heading":"Workshops","lead_ins":[],"wording":"The Consultant shall hold two workshops.","cited":[]}]},"was":"mandatory"}},{"owner":"","question":"","is_done":false,"is_raised":false,"is_swept":false},{"owner":"","question":"","is_done":false,"is_raised":false,"is_swept":false},{"verdict":"mandatory","owner":"","question":"","is_done":true,"is_raised":false,"is_swept":false},{"verdict":"mandatory","owner":"","question":"","is_done":true,"is_raised":false,"is_swept":false},{"owner":"","question":"","is_done":false,"is_raised":false,"is_swept":false},{"verdict":"mandatory","owner":"","question":"","is_done":true,"is_raised":false,"is_swept":false},{"owner":"","question":"","is_done":false,"is_raised":false,"is_swept":false},{"owner":"","question":"","is_done":false,"is_raised":false,"is_swept":false},{"verdict":"mandatory","owner":"","question":"","is_done":true,"is_raised":false,"is_swept":false},{"owner":"","question":"","is_done":false,"is_raised":false,"is_swept":false},{"owner":"","question":"","is_done":false,"is_raised":false,"is_swept":false}]},"rulings":{"proposal\n25 pages: Proposals must fit 25 pages.\n20 pages: Proposals must fit 20 pages.\n1":"ask"},"amendments":[{"number":1,"changes":[{"effect":"reworded","section":"3.2 Workshops","before":"The Consultant shall hold two workshops.","after":"The Consultant shall hold three workshops.","was":"mandatory","owner":"","question":""}]}]}
