{"route":"a\u0000b","requested_grade":9,"grade":4,"points":83,"ascents":[{"climber":"pia","grade":5,"moves":52,"hardest_move":{"number":4,"limb":"right_hand","from":{"x":270,"y":130,"kind":"jug"},"to":{"x":250,"y":210,"kind":"jug"},"strain":21,"rests":false,"fatigue":4,"stance":{"left_hand":{"x":250,"y":210,"kind":"jug"},"right_hand":{"x":250,"y":210,"kind":"jug"},"left_foot":{"x":280,"y":80,"kind":"jug"},"right_foot":{"x":280,"y":80,"kind":"jug"}}},"line_taken":[{"x":250,"y":210},{"x":250,"y":250},{"x":250,"y":290},{"x":250,"y":330},{"x":230,"y":370},{"x":210,"y":410},{"x":200,"y":450},{"x":190,"y":490},{"x":180,"y":530},{"x":160,"y":610},{"x":150,"y":650},{"x":150,"y":690}],"shortcuts":[{"after":{"x":270,"y":130},"skipped":[{"x":260,"y":170}],"before":{"x":250,"y":210}},{"after":{"x":180,"y":530},"skipped":[{"x":170,"y":570}],"before":{"x":160,"y":610}},{"after":{"x":150,"y":690},"skipped":[{"x":150,"y":730}],"before":{"x":150,"y":770}}]},{"climber":"noor","grade":4,"moves":52,"hardest_move":{"number":3,"limb":"right_hand","from":{"x":270,"y":130,"kind":"jug"},"to":{"x":250,"y":210,"kind":"jug"},"strain":18,"rests":true,"fatigue":0,"stance":{"left_hand":{"x":270,"y":130,"kind":"jug"},"right_hand":{"x":250,"y":210,"kind":"jug"},"left_foot":{"x":280,"y":80,"kind":"jug"},"right_foot":{"x":280,"y":80,"kind":"jug"}}},"line_taken":[{"x":250,"y":210},{"x":250,"y":250},{"x":250,"y":290},{"x":250,"y":330},{"x":230,"y":370},{"x":210,"y":410},{"x":200,"y":450},{"x":190,"y":490},{"x":180,"y":530},{"x":160,"y":610},{"x":150,"y":650},{"x":150,"y":690}],"shortcuts":[{"after":{"x":270,"y":130},"skipped":[{"x":260,"y":170}],"before":{"x":250,"y":210}},{"after":{"x":180,"y":530},"skipped":[{"x":170,"y":570}],"before":{"x":160,"y":610}},{"after":{"x":150,"y":690},"skipped":[{"x":150,"y":730}],"before":{"x":150,"y":770}}]},{"climber":"greta","grade":5,"moves":39,"hardest_move":{"number":7,"limb":"right_hand","from":{"x":250,"y":210,"kind":"jug"},"to":{"x":250,"y":250,"kind":"jug"},"strain":20,"rests":false,"fatigue":13,"stance":{"left_hand":{"x":250,"y":210,"kind":"jug"},"right_hand":{"x":250,"y":250,"kind":"jug"},"left_foot":{"x":270,"y":130,"kind":"jug"},"right_foot":{"x":270,"y":130,"kind":"jug"}}},"line_taken":[{"x":250,"y":210},{"x":250,"y":250},{"x":250,"y":290},{"x":250,"y":330},{"x":230,"y":370},{"x":210,"y":410},{"x":200,"y":450},{"x":190,"y":490},{"x":180,"y":530},{"x":160,"y":610},{"x":150,"y":690}],"shortcuts":[{"after":{"x":270,"y":130},"skipped":[{"x":260,"y":170}],"before":{"x":250,"y":210}},{"after":{"x":180,"y":530},"skipped":[{"x":170,"y":570}],"before":{"x":160,"y":610}},{"after":{"x":160,"y":610},"skipped":[{"x":150,"y":650}],"before":{"x":150,"y":690}},{"after":{"x":150,"y":690},"skipped":[{"x":150,"y":730}],"before":{"x":150,"y":770}}]},{"climber":"imani","grade":5,"moves":32,"hardest_move":{"number":7,"limb":"left_hand","from":{"x":250,"y":210,"kind":"jug"},"to":{"x":250,"y":290,"kind":"rung"},"strain":20,"rests":true,"fatigue":0,"stance":{"left_hand":{"x":250,"y":290,"kind":"rung"},"right_hand":{"x":250,"y":210,"kind":"jug"},"left_foot":{"x":270,"y":130,"kind":"jug"},"right_foot":{"x":270,"y":130,"kind":"jug"}}},"line_taken":[{"x":250,"y":210},{"x":250,"y":290},{"x":230,"y":370},{"x":200,"y":450},{"x":180,"y":530},{"x":160,"y":610},{"x":150,"y":690}],"shortcuts":[{"after":{"x":270,"y":130},"skipped":[{"x":260,"y":170}],"before":{"x":250,"y":210}},{"after":{"x":250,"y":210},"skipped":[{"x":250,"y":250}],"before":{"x":250,"y":290}},{"after":{"x":250,"y":290},"skipped":[{"x":250,"y":330}],"before":{"x":230,"y":370}},{"after":{"x":230,"y":370},"skipped":[{"x":210,"y":410}],"before":{"x":200,"y":450}},{"after":{"x":200,"y":450},"skipped":[{"x":190,"y":490}],"before":{"x":180,"y":530}},{"after":{"x":180,"y":530},"skipped":[{"x":170,"y":570}],"before":{"x":160,"y":610}},{"after":{"x":160,"y":610},"skipped":[{"x":150,"y":650}],"before":{"x":150,"y":690}},{"after":{"x":150,"y":690},"skipped":[{"x":150,"y":730}],"before":{"x":150,"y":770}}]},{"climber":"solveig","grade":4,"moves":38,"hardest_move":{"number":6,"limb":"right_hand","from":{"x":260,"y":170,"kind":"jug"},"to":{"x":250,"y":250,"kind":"jug"},"strain":18,"rests":false,"fatigue":3,"stance":{"left_hand":{"x":250,"y":250,"kind":"jug"},"right_hand":{"x":250,"y":250,"kind":"jug"},"left_foot":{"x":280,"y":80,"kind":"jug"},"right_foot":{"x":280,"y":80,"kind":"jug"}}},"line_taken":[{"x":260,"y":170},{"x":250,"y":250},{"x":250,"y":290},{"x":230,"y":370},{"x":210,"y":410},{"x":200,"y":450},{"x":180,"y":530},{"x":160,"y":610},{"x":150,"y":690}],"shortcuts":[{"after":{"x":260,"y":170},"skipped":[{"x":250,"y":210}],"before":{"x":250,"y":250}},{"after":{"x":250,"y":290},"skipped":[{"x":250,"y":330}],"before":{"x":230,"y":370}},{"after":{"x":200,"y":450},"skipped":[{"x":190,"y":490}],"before":{"x":180,"y":530}},{"after":{"x":180,"y":530},"skipped":[{"x":170,"y":570}],"before":{"x":160,"y":610}},{"after":{"x":160,"y":610},"skipped":[{"x":150,"y":650}],"before":{"x":150,"y":690}},{"after":{"x":150,"y":690},"skipped":[{"x":150,"y":730}],"before":{"x":150,"y":770}}]}],"retreats":[]}