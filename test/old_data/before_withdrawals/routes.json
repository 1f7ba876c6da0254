{"routes":[{"id":"0664a2be2b3c40a8257a0a686fb9cc6a","week":"2027-01-04","nightfall":"2027-01-10T00:00:00.000Z","status":"waiting","grade":null,"name":"Waiting","holds":[{"x":260,"y":40,"kind":"jug"},{"x":280,"y":80,"kind":"jug"},{"x":260,"y":170,"kind":"jug"},{"x":250,"y":210,"kind":"jug"},{"x":250,"y":250,"kind":"jug"},{"x":250,"y":290,"kind":"rung"},{"x":250,"y":330,"kind":"jug"},{"x":230,"y":370,"kind":"jug"},{"x":210,"y":410,"kind":"jug"},{"x":200,"y":450,"kind":"rung"},{"x":190,"y":490,"kind":"jug"},{"x":180,"y":530,"kind":"jug"},{"x":170,"y":570,"kind":"jug"},{"x":160,"y":610,"kind":"rung"},{"x":150,"y":650,"kind":"jug"},{"x":150,"y":690,"kind":"jug"},{"x":150,"y":730,"kind":"jug"}],"line":[{"x":260,"y":170},{"x":250,"y":210}]},{"id":"0664a2bded93186f7a0a43f75a9734de","week":"2027-01-04","nightfall":"2027-01-09T13:06:36.000Z","status":"climbed","grade":4,"name":"Climbed","holds":[{"x":260,"y":40,"kind":"jug"},{"x":280,"y":80,"kind":"jug"},{"x":260,"y":170,"kind":"jug"},{"x":250,"y":210,"kind":"jug"},{"x":250,"y":250,"kind":"jug"},{"x":250,"y":290,"kind":"rung"},{"x":250,"y":330,"kind":"jug"},{"x":230,"y":370,"kind":"jug"},{"x":210,"y":410,"kind":"jug"},{"x":200,"y":450,"kind":"rung"},{"x":190,"y":490,"kind":"jug"},{"x":180,"y":530,"kind":"jug"},{"x":170,"y":570,"kind":"jug"},{"x":160,"y":610,"kind":"rung"},{"x":150,"y":650,"kind":"jug"},{"x":150,"y":690,"kind":"jug"},{"x":150,"y":730,"kind":"jug"}],"line":[{"x":260,"y":170},{"x":250,"y":210},{"x":250,"y":250},{"x":250,"y":290},{"x":250,"y":330},{"x":230,"y":370},{"x":210,"y":410},{"x":200,"y":450},{"x":190,"y":490},{"x":180,"y":530},{"x":170,"y":570},{"x":160,"y":610},{"x":150,"y":650},{"x":150,"y":690},{"x":150,"y":730}]}],"next":null}