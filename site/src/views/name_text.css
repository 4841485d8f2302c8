/* Every letter is the same width, so any 24 of them fit a phone. */
.name-text { font-family: var(--letters); font-size: 0.85rem; font-style: normal }

.word { white-space: nowrap }

.overlong { white-space: normal; overflow-wrap: anywhere }
