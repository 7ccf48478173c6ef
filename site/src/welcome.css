.welcome { display: grid; grid-template-columns: repeat(auto-fit, minmax(min(20rem, 100%), 1fr)); gap: 2rem 4rem; align-items: center; align-content: center; max-width: 62rem; min-height: 100dvh; margin-inline: auto; padding: 1.5rem }
.name { display: flex; gap: .5rem; align-items: center; color: var(--primary-text); font-weight: 650; font-size: 1.1rem }
h1 { font-size: clamp(1.8rem, 4vw, 2.6rem); line-height: 1.15 }
svg[role=img] { width: 100%; max-width: 28rem; margin-top: 1rem }
line { stroke: var(--leaf); stroke-width: 1.5 }
circle { fill: var(--leaf) }
rect { fill: var(--flower) }
rect.shared { fill: var(--selected) }
