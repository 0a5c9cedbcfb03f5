CT+3í”v.EÛü€šEÛæ‡½"Ô