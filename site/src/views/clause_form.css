.menus { display: flex; flex-wrap: wrap; align-items: end; gap: 0.7rem }
.menus > * { flex: 1 1 8.5rem; min-width: 0; margin: 0 }
.menus > label:first-child:has(select), .menus > .extent { flex-basis: 14rem }
.menus > fieldset { flex-basis: 15rem }
.menus :is(select, input[type="time"], input[type="date"]) { width: 100% }
.menus > .all-day { flex: none; padding-block: 0.4rem }
.menus > .season { flex-basis: 12rem }
.season :global(select) { width: 100% }
.choice { flex: 1; padding-inline: 0.2rem }
.permit-field { display: block }
