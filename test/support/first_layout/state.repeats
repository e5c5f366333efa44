ñ„û{!9B°*ñ”ÿçé‹ÈWg˜Þíß}Ñ‡Cõ ½ý*£