<svg xmlns="http://www.w3.org/2000/svg" viewBox="0 0 64 64"><rect x="4" width="56" height="64" rx="6" fill="#ffa640"/><path d="M19 10V54M45 10V54M19 32H45" stroke="#1e1a16" stroke-width="10"/></svg>
