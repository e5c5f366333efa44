—/4îCÿU¡Œ&ù/Z2¿ÞÂXyŸŒÎ
ó'jH„ÌÕTTŒÂ;