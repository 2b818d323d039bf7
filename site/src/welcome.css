.welcome { display: grid; grid-template-columns: repeat(auto-fit, minmax(min(26rem, 100%), 1fr)); min-height: 100dvh }
.pitch { --inset: clamp(1.25rem, 5vw, 4.5rem); display: flex; flex-direction: column; gap: 1.25rem; padding-top: var(--inset); background: var(--night) }
h1 { margin-top: auto; padding-inline: var(--inset); font-size: clamp(1.6rem, 4vw, 3rem); line-height: 1.1 }
ol { display: grid; gap: .4rem; margin: 0; padding-inline: var(--inset); list-style: none; font-size: clamp(1rem, 1.4vw, 1.15rem) }
strong { color: var(--crane) }
svg { display: block; width: 100%; height: auto; margin-top: auto }
.door { display: grid; align-content: center; padding: 1.5rem 1rem }
