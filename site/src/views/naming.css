h2 { margin-bottom: .75rem }

/* Its room is kept, or a refusal would move the buttons. */
.refusal { min-height: 1lh; overflow-wrap: anywhere }
