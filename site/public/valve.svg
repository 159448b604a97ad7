<svg xmlns="http://www.w3.org/2000/svg" viewBox="-16 -16 32 32" fill="none" stroke="#c2402f" stroke-width="3"><circle r="13" stroke-width="4"/><path d="M0-13V13M-11-6.5 11 6.5M-11 6.5 11-6.5"/></svg>
