dl { display: grid; grid-template-columns: repeat(auto-fill, minmax(min(8.5rem, 100%), 1fr)); gap: 1rem; margin: 0 }
dd { margin: 0 }
.number { font-size: 1.25rem; font-weight: 650; text-align: start }
.links { display: grid; justify-items: start; font-size: .875rem }
