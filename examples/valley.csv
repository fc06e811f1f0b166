village,x,y,stream
Ash,0,0,beck
Birch,0,8,beck
Cedar,4,4,beck
Dale,12,0,brook
Elm,12,8,brook
Fir,24,0,brook
Glen,24,8,brook
Holt,18,4,beck
Ings,4,0,
