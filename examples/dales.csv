village,x,y,stream,child,to play,container,cowshed,splinter
Ashford,2,11,beck,bairn,play,bucket,shippon,sliver
Ashley,2,32,beck,bairn,laik,bucket,shippon,sliver
Ashton,53,8,brook,child,play,pail,byre,spell
Ashwick,26,13,brook,child,play,bucket,shippon,sliver
Birchthorpe,56,30,beck,bairn,laik,pail,byre,sliver
Birchton,6,6,brook,child,play,bucket,shippon,sliver
Birchwick,29,31,beck,bairn,laik,pail,byre,sliver
Coldby,19,21,,bairn,laik,bucket,,sliver
Dunby,8,15,beck,,laik,bucket,shippon,sliver
Dunthorpe,23,29,beck,bairn,laik,bucket,,sliver
Dunwick,13,13,beck,bairn,play,bucket,shippon,sliver
Elmby,1,0,brook,child,play,bucket,shippon,sliver
Elmton,24,0,brook,child,play,,shippon,sliver
Elmwick,53,2,brook,child,play,pail,byre,spell
Fernby,47,1,brook,child,,pail,byre,spell
Glenthorpe,48,7,brook,child,play,pail,byre,spell
Glenton,41,8,brook,child,play,pail,byre,spell
Glenwick,36,0,brook,child,play,bucket,shippon,spell
Ingthorpe,13,28,beck,bairn,laik,bucket,shippon,sliver
Kirkford,0,5,brook,child,play,bucket,shippon,sliver
Kirkthorpe,39,24,beck,bairn,laik,pail,byre,spell
Kirkwick,45,16,brook,child,play,pail,byre,sliver
Langby,30,24,beck,bairn,laik,,byre,sliver
Langford,48,30,brook,bairn,laik,pail,byre,sliver
Langwick,36,6,brook,child,play,pail,,sliver
Millby,30,1,brook,child,play,bucket,shippon,sliver
Millthorpe,12,8,brook,child,play,bucket,shippon,sliver
Millton,55,24,beck,bairn,laik,pail,byre,sliver
Millwick,29,17,beck,bairn,laik,bucket,shippon,sliver
Netherford,54,18,brook,child,play,pail,byre,spell
Netherley,0,17,beck,bairn,,bucket,shippon,sliver
Oakby,36,12,brook,child,play,pail,byre,sliver
Oakford,7,25,beck,bairn,laik,bucket,shippon,sliver
Oakthorpe,45,25,,bairn,laik,bucket,byre,sliver
Oakton,8,30,beck,bairn,laik,bucket,shippon,sliver
Stanthorpe,16,0,brook,child,play,bucket,shippon,sliver
Stanwick,49,21,brook,child,laik,pail,,sliver
Thornford,26,5,,child,play,bucket,shippon,sliver
Thornley,58,13,brook,child,play,pail,byre,spell
Wykeby,59,3,brook,child,play,pail,byre,spell
Wykeford,21,5,brook,child,laik,bucket,shippon,sliver
Wykethorpe,43,30,beck,bairn,laik,bucket,byre,sliver
Wyketon,0,26,beck,bairn,laik,bucket,shippon,sliver
Wykewick,20,14,brook,child,play,bucket,shippon,sliver
