village,x,y,stream
Ash,0,0,burn
Birch,2,0,burn
Cedar,4,0,beck
Dale,6,0,bek
Elm,8,0,beck
Fir,10,0,beck/brook
Glen,12,0,brook
Holt,14,0,gill
Ings,16,0,brook
