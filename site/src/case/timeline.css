ol { padding: 0; list-style: none }
li { position: relative; display: grid; margin: 0 0 0 .3rem; padding: 0 0 1rem 1.25rem; border-inline-start: 2px solid var(--accent) }
li:last-child { border-color: transparent }
li::before { position: absolute; top: 0; inset-inline-start: -7px; width: 12px; height: 12px; border-radius: 50%; background: var(--input); content: "" }
li:first-child::before { background: var(--primary-text) }
li p { margin: 0; line-height: 1.3; translate: 0 -.2rem }
