/* Otherwise a Hebrew or Arabic name would change places with the next, and with its color. */
.name { margin-inline: 0.15em; color: var(--foreground); white-space: nowrap; unicode-bidi: isolate }
