<svg xmlns="http://www.w3.org/2000/svg" viewBox="0 0 32 32"><rect width="32" height="32" rx="7" fill="#ffc928"/><path d="M10 8h12l2 9 5 7H3l5-7z" fill="#d8321e"/><path d="M8 17h16" stroke="#1b1613" stroke-width="2.5"/></svg>
