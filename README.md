# Prairie Burn Smoke Planner

A command that adds up drifting smoke puffs at nearby homes and roads, to compare days and starting
times for a prairie burn. SPEC.md describes it.
