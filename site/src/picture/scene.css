.scene { display: block; width: 100%; height: auto; border-radius: var(--radius); box-shadow: 0 2px 10px #0006; user-select: none }
