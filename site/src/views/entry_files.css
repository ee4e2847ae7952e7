.refused { display: block; overflow-wrap: anywhere; }
ul { margin: 0.4rem 0 0; padding: 0; list-style: none; }
