.names { display: block; white-space: normal }
.name { margin-inline: 0.15em; color: var(--foreground); white-space: nowrap }
