<svg xmlns="http://www.w3.org/2000/svg" viewBox="0 0 32 32"><path d="M12 5H8.5C6 10 5 13 5 17a11 11 0 0 0 22 0c0-4-1-7-3.5-12H20" fill="none" stroke="#f0892f" stroke-width="5" stroke-linecap="round" stroke-linejoin="round"/></svg>
