<svg xmlns="http://www.w3.org/2000/svg" viewBox="-32 -32 64 64"><path d="M-28 3C-30-12-14-23 3-22 19-22 30-12 28 3 26 17 12 23-4 22-17 22-27 15-28 3Z" fill="#f7e3a1" stroke="#a9743a" stroke-width="5"/></svg>
