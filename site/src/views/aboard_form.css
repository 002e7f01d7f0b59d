.ticks { display: grid }
label { padding-block: 0.7rem; border-top: 1px solid var(--border); overflow-wrap: anywhere; cursor: pointer }
.sent-ashore { margin: 0 }
