.skill-row { display: flex; flex: 1; flex-wrap: wrap; align-items: center; gap: .5rem; min-width: 0; padding-block: .35rem }
.skill-row > div { flex: 1 1 18rem; min-width: 0 }
.skill-row h2 { margin: 0; font-size: 1.2rem }
.skill-row p { margin: 0; overflow: hidden; text-overflow: ellipsis; white-space: nowrap }
.zone { margin-top: 1.25rem }
