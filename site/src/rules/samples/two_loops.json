{"entries":[{"year":2,"record":{"steps":84,"routes":[[[-1550,0,0],[-1450,0,0],[-1350,0,0],[-1250,0,0],[-1150,0,0],[-1050,0,0],[-950,0,0],[-850,0,0],[-798,0,-70],[-881,0,-113],[-979,0,-100],[-1077,0,-83],[-1177,0,-65],[-1275,0,-48],[-1374,0,-31],[-1470,0,-14],[-1513,0,63],[-1429,0,87],[-1397,0,4],[-1486,0,-22],[-1515,0,58],[-1426,0,72],[-1337,0,25],[-1241,0,7],[-1142,0,2],[-1040,0,0],[-941,0,0],[-842,1,10],[-751,7,55],[-690,16,131],[-649,26,221],[-616,36,315],[-585,47,409],[-549,58,501],[-485,73,575],[-391,93,594],[-304,115,547],[-242,135,471],[-189,152,389],[-138,166,304],[-88,176,218],[-37,183,132]],[[1550,0,0],[1450,0,0],[1350,0,0],[1250,0,0],[1150,0,0],[1050,0,0],[950,0,0],[850,0,0],[798,0,70],[881,0,113],[979,0,100],[1077,0,83],[1177,0,65],[1275,0,48],[1374,0,31],[1470,0,14],[1513,0,-63],[1429,0,-87],[1397,0,-4],[1486,0,22],[1515,0,-58],[1426,0,-72],[1337,0,-25],[1241,0,-7],[1142,0,-2],[1040,0,0],[941,0,0],[843,4,-10],[752,20,-54],[697,51,-130],[673,88,-218],[660,127,-309],[650,167,-400],[636,206,-490],[588,236,-571],[498,248,-606],[404,241,-569],[338,227,-496],[284,213,-413],[233,200,-329],[182,191,-243],[134,184,-156]]],"met_at":[48,184,-12]}},{"year":1,"record":{"steps":46,"routes":[[[-1550,0,0],[-1450,0,0],[-1350,0,0],[-1250,0,0],[-1150,0,0],[-1050,0,0],[-950,0,0],[-850,0,0],[-755,4,28],[-688,13,103],[-654,23,194],[-623,33,289],[-592,44,385],[-562,55,479],[-521,66,569],[-440,83,618],[-343,103,604],[-275,122,535],[-224,141,451],[-174,157,365],[-125,170,282],[-74,180,195],[-23,185,107]],[[1550,0,0],[1450,0,0],[1350,0,0],[1250,0,0],[1150,0,0],[1050,0,0],[950,0,0],[850,0,0],[755,10,-28],[691,39,-100],[670,75,-188],[661,114,-280],[653,155,-372],[644,195,-463],[626,233,-553],[557,253,-618],[457,253,-625],[378,241,-570],[325,225,-486],[275,210,-401],[226,197,-317],[175,188,-230],[123,183,-143]]],"met_at":[50,184,-18]}}],"last_year":2}
