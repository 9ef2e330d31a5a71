.queue { grid-template-columns: repeat(auto-fill, minmax(min(18rem, 100%), 1fr)) }
.queue .card { display: flex; flex-direction: column; gap: .9rem }
.queue hgroup p { font-size: .875rem }
.decide { margin-top: auto }
