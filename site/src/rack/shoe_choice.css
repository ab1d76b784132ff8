select { width: 100%; min-width: 0; text-overflow: ellipsis; }
