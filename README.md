# One Hedge, Three Silhouettes

Carves a hedge of cubes that shows a different picture from each side. SPEC.md has the brief.
