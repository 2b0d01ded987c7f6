.no-holidays, .overrides, .other-kinds { margin: 0; padding-inline: 1.2rem; border-radius: 1rem }
.overrides { display: grid; gap: 0.2rem; list-style: none }
li { margin: 0 }
.clock-change { margin-top: 0.7rem }
