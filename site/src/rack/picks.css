select { width: 100%; }
