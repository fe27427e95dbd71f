form, .share { display: grid; gap: 0.75rem; margin: 0 }
form button { justify-self: stretch }
label { margin: 0 }
.share { padding-top: 0.75rem; border-top: 1px solid #ffffff1a }
.buttons { display: grid; grid-template-columns: 1fr 1fr; gap: 0.5rem }
.problem { font-size: 0.875rem; overflow-wrap: anywhere; color: #ffa3a3 }
input[readonly] { font-size: 0.8rem; color: var(--mist) }
