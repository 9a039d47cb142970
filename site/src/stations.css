/* A long title is cut short on the button and wraps in the list, and its count always shows. */
.stations > :global(button) { width: 100%; max-width: 24rem }
.stations > :global(button) .station-title { overflow: hidden; text-overflow: ellipsis; white-space: nowrap }
:global(.station-list [role=option]) { height: auto; white-space: normal; overflow-wrap: anywhere }
.station-title { flex: 1; min-width: 0; text-align: start }
.station-title + .muted { flex: none }
