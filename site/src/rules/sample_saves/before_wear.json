{"seed":10,"week":18,"club":{"lifters":[{"person":"ada","log":[{"activity":{"trained":"solid"},"dose":{"work":70,"strain":60,"care":0},"reading":174541},{"activity":{"trained":"light"},"dose":{"work":35,"strain":22,"care":0},"reading":173733},{"activity":{"trained":"solid"},"dose":{"work":70,"strain":60,"care":0},"reading":172026},{"activity":{"trained":"rest"},"dose":{"work":0,"strain":0,"care":0},"reading":173776},{"activity":{"trained":"heavy"},"dose":{"work":100,"strain":120,"care":0},"reading":169640},{"activity":{"trained":"light"},"dose":{"work":35,"strain":22,"care":0},"reading":171852},{"activity":{"trained":"rest"},"dose":{"work":0,"strain":0,"care":0},"reading":172364},{"activity":{"trained":"heavy"},"dose":{"work":100,"strain":120,"care":0},"reading":170183},{"activity":{"trained":"heavy"},"dose":{"work":100,"strain":120,"care":0},"reading":167386},{"activity":{"trained":"solid"},"dose":{"work":70,"strain":60,"care":0},"reading":167715},{"activity":{"trained":"heavy"},"dose":{"work":100,"strain":120,"care":0},"reading":166862},{"activity":{"trained":"heavy"},"dose":{"work":100,"strain":120,"care":0},"reading":164420},{"activity":{"trained":"rest"},"dose":{"work":0,"strain":0,"care":0},"reading":169813},{"activity":{"trained":"rest"},"dose":{"work":0,"strain":0,"care":0},"reading":173585},{"activity":{"trained":"rest"},"dose":{"work":0,"strain":0,"care":0},"reading":175810},{"activity":{"trained":"rest"},"dose":{"work":0,"strain":0,"care":0},"reading":178078},{"activity":{"trained":"light"},"dose":{"work":35,"strain":22,"care":0},"reading":179189},{"activity":{"trained":"rest"},"dose":{"work":0,"strain":0,"care":0},"reading":180974},{"activity":{"trained":"solid"},"dose":{"work":70,"strain":60,"care":0},"reading":179027},{"activity":{"trained":"light"},"dose":{"work":35,"strain":22,"care":0},"reading":180797},{"activity":{"trained":"rest"},"dose":{"work":0,"strain":0,"care":0},"reading":183083},{"activity":{"trained":"solid"},"dose":{"work":70,"strain":60,"care":0},"reading":179726},{"activity":{"trained":"light"},"dose":{"work":35,"strain":22,"care":0},"reading":181652},{"activity":{"trained":"light"},"dose":{"work":35,"strain":22,"care":0},"reading":183619},{"activity":{"trained":"rest"},"dose":{"work":0,"strain":0,"care":0},"reading":182938},{"activity":{"trained":"rest"},"dose":{"work":0,"strain":0,"care":0},"reading":185415},{"activity":"competed","dose":{"work":0,"strain":230,"care":0},"reading":175104},{"activity":{"trained":"rest"},"dose":{"work":0,"strain":0,"care":0},"reading":179025},{"activity":{"trained":"heavy"},"dose":{"work":100,"strain":120,"care":0},"reading":175620},{"activity":{"trained":"light"},"dose":{"work":35,"strain":22,"care":0},"reading":178389},{"activity":{"trained":"solid"},"dose":{"work":70,"strain":60,"care":0},"reading":179450},{"activity":{"trained":"light"},"dose":{"work":35,"strain":22,"care":0},"reading":180553},{"activity":{"trained":"heavy"},"dose":{"work":100,"strain":120,"care":0},"reading":178095},{"activity":{"trained":"solid"},"dose":{"work":70,"strain":60,"care":0},"reading":178454},{"activity":{"trained":"rest"},"dose":{"work":0,"strain":0,"care":0},"reading":182019},{"activity":{"trained":"solid"},"dose":{"work":70,"strain":60,"care":0},"reading":182398},{"activity":{"trained":"light"},"dose":{"work":35,"strain":22,"care":0},"reading":184811},{"activity":{"trained":"light"},"dose":{"work":35,"strain":22,"care":0},"reading":185139},{"activity":{"trained":"rest"},"dose":{"work":0,"strain":0,"care":0},"reading":188573},{"activity":{"trained":"rest"},"dose":{"work":0,"strain":45,"care":0},"reading":185687},{"activity":"competed","dose":{"work":0,"strain":230,"care":0},"reading":178604},{"activity":{"trained":"rest"},"dose":{"work":0,"strain":0,"care":0},"reading":181164},{"activity":{"trained":"heavy"},"dose":{"work":112,"strain":120,"care":0},"reading":179502},{"activity":{"trained":"light"},"dose":{"work":39,"strain":22,"care":0},"reading":182950},{"activity":{"trained":"solid"},"dose":{"work":78,"strain":60,"care":0},"reading":183370},{"activity":{"trained":"light"},"dose":{"work":39,"strain":22,"care":0},"reading":184788},{"activity":{"trained":"heavy"},"dose":{"work":112,"strain":120,"care":0},"reading":181526},{"activity":{"trained":"solid"},"dose":{"work":78,"strain":60,"care":0},"reading":183627},{"activity":{"trained":"rest"},"dose":{"work":0,"strain":0,"care":0},"reading":185772},{"activity":{"trained":"heavy"},"dose":{"work":112,"strain":120,"care":0},"reading":185372},{"activity":{"trained":"light"},"dose":{"work":39,"strain":22,"care":0},"reading":186768},{"activity":{"trained":"solid"},"dose":{"work":78,"strain":60,"care":0},"reading":186631},{"activity":{"trained":"light"},"dose":{"work":39,"strain":22,"care":0},"reading":188751},{"activity":{"trained":"heavy"},"dose":{"work":112,"strain":120,"care":0},"reading":185573},{"activity":{"trained":"solid"},"dose":{"work":78,"strain":60,"care":0},"reading":186831},{"activity":{"trained":"rest"},"dose":{"work":0,"strain":0,"care":0},"reading":189836},{"activity":{"trained":"solid"},"dose":{"work":78,"strain":60,"care":0},"reading":191023},{"activity":{"trained":"light"},"dose":{"work":39,"strain":22,"care":0},"reading":190590},{"activity":{"trained":"light"},"dose":{"work":39,"strain":22,"care":0},"reading":194375},{"activity":{"trained":"rest"},"dose":{"work":0,"strain":0,"care":0},"reading":195778},{"activity":{"trained":"rest"},"dose":{"work":0,"strain":90,"care":0},"reading":193120},{"activity":"competed","dose":{"work":0,"strain":230,"care":0},"reading":184798},{"activity":{"trained":"rest"},"dose":{"work":0,"strain":0,"care":0},"reading":187861},{"activity":{"trained":"heavy"},"dose":{"work":112,"strain":120,"care":2},"reading":186704},{"activity":{"trained":"light"},"dose":{"work":39,"strain":22,"care":2},"reading":190467},{"activity":{"trained":"solid"},"dose":{"work":78,"strain":60,"care":2},"reading":190663},{"activity":{"trained":"light"},"dose":{"work":39,"strain":22,"care":2},"reading":193588},{"activity":{"trained":"heavy"},"dose":{"work":112,"strain":120,"care":2},"reading":191346},{"activity":{"trained":"solid"},"dose":{"work":78,"strain":60,"care":2},"reading":191525},{"activity":{"trained":"rest"},"dose":{"work":0,"strain":0,"care":2},"reading":194972},{"activity":{"trained":"heavy"},"dose":{"work":112,"strain":120,"care":2},"reading":193792},{"activity":{"trained":"light"},"dose":{"work":39,"strain":22,"care":2},"reading":195782},{"activity":{"trained":"solid"},"dose":{"work":78,"strain":60,"care":2},"reading":196473},{"activity":{"trained":"light"},"dose":{"work":39,"strain":22,"care":2},"reading":197512},{"activity":{"trained":"heavy"},"dose":{"work":112,"strain":120,"care":2},"reading":195061},{"activity":{"trained":"solid"},"dose":{"work":78,"strain":60,"care":2},"reading":197039},{"activity":{"trained":"rest"},"dose":{"work":0,"strain":0,"care":2},"reading":199442},{"activity":{"trained":"heavy"},"dose":{"work":112,"strain":120,"care":2},"reading":197571},{"activity":{"trained":"light"},"dose":{"work":39,"strain":22,"care":2},"reading":199791},{"activity":{"trained":"solid"},"dose":{"work":78,"strain":60,"care":2},"reading":199627},{"activity":{"trained":"light"},"dose":{"work":39,"strain":22,"care":2},"reading":201685},{"activity":{"trained":"heavy"},"dose":{"work":112,"strain":120,"care":2},"reading":199509},{"activity":{"trained":"solid"},"dose":{"work":78,"strain":60,"care":2},"reading":200297},{"activity":{"trained":"rest"},"dose":{"work":0,"strain":0,"care":2},"reading":203637},{"activity":{"trained":"heavy"},"dose":{"work":126,"strain":120,"care":2},"reading":201299},{"activity":{"trained":"light"},"dose":{"work":44,"strain":22,"care":2},"reading":203148},{"activity":{"trained":"solid"},"dose":{"work":88,"strain":60,"care":2},"reading":203490},{"activity":{"trained":"light"},"dose":{"work":44,"strain":22,"care":2},"reading":205837},{"activity":{"trained":"heavy"},"dose":{"work":126,"strain":120,"care":2},"reading":202631},{"activity":{"trained":"solid"},"dose":{"work":88,"strain":60,"care":2},"reading":204077},{"activity":{"trained":"rest"},"dose":{"work":0,"strain":0,"care":2},"reading":208245},{"activity":{"trained":"heavy"},"dose":{"work":126,"strain":120,"care":2},"reading":204705},{"activity":{"trained":"light"},"dose":{"work":44,"strain":22,"care":2},"reading":207741},{"activity":{"trained":"solid"},"dose":{"work":88,"strain":60,"care":2},"reading":208508},{"activity":{"trained":"light"},"dose":{"work":44,"strain":22,"care":2},"reading":210160},{"activity":{"trained":"heavy"},"dose":{"work":126,"strain":120,"care":2},"reading":207635},{"activity":{"trained":"solid"},"dose":{"work":88,"strain":60,"care":2},"reading":208026},{"activity":{"trained":"rest"},"dose":{"work":0,"strain":0,"care":2},"reading":212111},{"activity":{"trained":"solid"},"dose":{"work":88,"strain":60,"care":2},"reading":211918},{"activity":{"trained":"light"},"dose":{"work":44,"strain":22,"care":2},"reading":212982},{"activity":{"trained":"light"},"dose":{"work":44,"strain":22,"care":2},"reading":214111},{"activity":{"trained":"rest"},"dose":{"work":0,"strain":0,"care":2},"reading":217211},{"activity":{"trained":"rest"},"dose":{"work":0,"strain":90,"care":2},"reading":214503},{"activity":"competed","dose":{"work":0,"strain":230,"care":2},"reading":206979},{"activity":{"trained":"rest"},"dose":{"work":0,"strain":0,"care":2},"reading":210154},{"activity":{"trained":"heavy"},"dose":{"work":126,"strain":120,"care":2},"reading":208087},{"activity":{"trained":"light"},"dose":{"work":44,"strain":22,"care":2},"reading":211123},{"activity":{"trained":"solid"},"dose":{"work":88,"strain":60,"care":2},"reading":211520},{"activity":{"trained":"light"},"dose":{"work":44,"strain":22,"care":2},"reading":213839},{"activity":{"trained":"heavy"},"dose":{"work":126,"strain":120,"care":2},"reading":211225},{"activity":{"trained":"solid"},"dose":{"work":88,"strain":60,"care":2},"reading":211398},{"activity":{"trained":"rest"},"dose":{"work":0,"strain":0,"care":2},"reading":214995},{"activity":{"trained":"heavy"},"dose":{"work":126,"strain":120,"care":2},"reading":213394},{"activity":{"trained":"light"},"dose":{"work":44,"strain":22,"care":2},"reading":215196},{"activity":{"trained":"solid"},"dose":{"work":88,"strain":60,"care":2},"reading":214809},{"activity":{"trained":"light"},"dose":{"work":44,"strain":22,"care":2},"reading":217437},{"activity":{"trained":"heavy"},"dose":{"work":126,"strain":120,"care":2},"reading":215337},{"activity":{"trained":"solid"},"dose":{"work":88,"strain":60,"care":2},"reading":214980},{"activity":{"trained":"rest"},"dose":{"work":0,"strain":0,"care":2},"reading":219076},{"activity":{"trained":"solid"},"dose":{"work":88,"strain":60,"care":2},"reading":218909},{"activity":{"trained":"light"},"dose":{"work":44,"strain":22,"care":2},"reading":221102},{"activity":{"trained":"light"},"dose":{"work":44,"strain":22,"care":2},"reading":221298},{"activity":{"trained":"rest"},"dose":{"work":0,"strain":0,"care":2},"reading":223556},{"activity":{"trained":"rest"},"dose":{"work":0,"strain":45,"care":2},"reading":223644},{"activity":"competed","dose":{"work":0,"strain":230,"care":2},"reading":215253},{"activity":{"trained":"rest"},"dose":{"work":0,"strain":0,"care":2},"reading":218446},{"activity":{"trained":"heavy"},"dose":{"work":126,"strain":120,"care":2},"reading":215882},{"activity":{"trained":"light"},"dose":{"work":44,"strain":22,"care":2},"reading":217394},{"activity":{"trained":"solid"},"dose":{"work":88,"strain":60,"care":2},"reading":218282},{"activity":{"trained":"light"},"dose":{"work":44,"strain":22,"care":2},"reading":220218},{"activity":{"trained":"heavy"},"dose":{"work":126,"strain":120,"care":2},"reading":218231},{"activity":{"trained":"solid"},"dose":{"work":88,"strain":60,"care":2},"reading":218167},{"activity":{"trained":"rest"},"dose":{"work":0,"strain":0,"care":2},"reading":221057},{"activity":{"trained":"heavy"},"dose":{"work":126,"strain":120,"care":2},"reading":219407},{"activity":{"trained":"light"},"dose":{"work":44,"strain":22,"care":2},"reading":221179},{"activity":{"trained":"solid"},"dose":{"work":88,"strain":60,"care":2},"reading":221979},{"activity":{"trained":"light"},"dose":{"work":44,"strain":22,"care":2},"reading":223931},{"activity":{"trained":"heavy"},"dose":{"work":126,"strain":120,"care":2},"reading":221131},{"activity":{"trained":"solid"},"dose":{"work":88,"strain":60,"care":2},"reading":222529},{"activity":{"trained":"rest"},"dose":{"work":0,"strain":0,"care":2},"reading":224610},{"activity":{"trained":"heavy"},"dose":{"work":126,"strain":120,"care":2},"reading":221900},{"activity":{"trained":"light"},"dose":{"work":44,"strain":22,"care":2},"reading":224548},{"activity":{"trained":"solid"},"dose":{"work":88,"strain":60,"care":2},"reading":224737},{"activity":{"trained":"light"},"dose":{"work":44,"strain":22,"care":2},"reading":226174},{"activity":{"trained":"heavy"},"dose":{"work":126,"strain":120,"care":2},"reading":223855},{"activity":{"trained":"solid"},"dose":{"work":88,"strain":60,"care":2},"reading":224710},{"activity":{"trained":"rest"},"dose":{"work":0,"strain":0,"care":2},"reading":228681}],"rates":{"gain":4,"tiring":5,"recovery":4},"plan":["heavy","light","solid","light","heavy","solid"],"routine":["heavy","light","solid","light","heavy","solid"],"guess":{"gain":3,"tiring":3,"recovery":3}},{"person":"bruno","log":[{"activity":{"trained":"solid"},"dose":{"work":70,"strain":60,"care":0},"reading":179979},{"activity":{"trained":"light"},"dose":{"work":35,"strain":22,"care":0},"reading":177825},{"activity":{"trained":"solid"},"dose":{"work":70,"strain":60,"care":0},"reading":177238},{"activity":{"trained":"rest"},"dose":{"work":0,"strain":0,"care":0},"reading":178682},{"activity":{"trained":"heavy"},"dose":{"work":100,"strain":120,"care":0},"reading":177839},{"activity":{"trained":"light"},"dose":{"work":35,"strain":22,"care":0},"reading":179362},{"activity":{"trained":"rest"},"dose":{"work":0,"strain":0,"care":0},"reading":180750},{"activity":{"trained":"heavy"},"dose":{"work":100,"strain":120,"care":0},"reading":178577},{"activity":{"trained":"heavy"},"dose":{"work":100,"strain":120,"care":0},"reading":178111},{"activity":{"trained":"solid"},"dose":{"work":70,"strain":60,"care":0},"reading":179451},{"activity":{"trained":"heavy"},"dose":{"work":100,"strain":120,"care":0},"reading":178424},{"activity":{"trained":"heavy"},"dose":{"work":100,"strain":120,"care":0},"reading":180441},{"activity":{"trained":"rest"},"dose":{"work":0,"strain":0,"care":0},"reading":181587},{"activity":{"trained":"rest"},"dose":{"work":0,"strain":0,"care":0},"reading":183298},{"activity":{"trained":"rest"},"dose":{"work":0,"strain":0,"care":0},"reading":184735},{"activity":{"trained":"rest"},"dose":{"work":0,"strain":0,"care":0},"reading":185761},{"activity":{"trained":"light"},"dose":{"work":35,"strain":22,"care":0},"reading":187900},{"activity":{"trained":"rest"},"dose":{"work":0,"strain":0,"care":0},"reading":185997},{"activity":{"trained":"solid"},"dose":{"work":70,"strain":60,"care":0},"reading":185268},{"activity":{"trained":"light"},"dose":{"work":35,"strain":22,"care":0},"reading":187206},{"activity":{"trained":"rest"},"dose":{"work":0,"strain":0,"care":0},"reading":187828},{"activity":{"trained":"solid"},"dose":{"work":70,"strain":60,"care":0},"reading":187098},{"activity":{"trained":"light"},"dose":{"work":35,"strain":22,"care":0},"reading":187646},{"activity":{"trained":"light"},"dose":{"work":35,"strain":22,"care":0},"reading":188843},{"activity":{"trained":"rest"},"dose":{"work":0,"strain":0,"care":0},"reading":188696},{"activity":{"trained":"rest"},"dose":{"work":0,"strain":0,"care":0},"reading":188313},{"activity":"competed","dose":{"work":0,"strain":230,"care":0},"reading":185680},{"activity":{"trained":"rest"},"dose":{"work":0,"strain":0,"care":0},"reading":187427},{"activity":{"trained":"heavy"},"dose":{"work":100,"strain":120,"care":0},"reading":186469},{"activity":{"trained":"light"},"dose":{"work":35,"strain":22,"care":0},"reading":187888},{"activity":{"trained":"solid"},"dose":{"work":70,"strain":60,"care":0},"reading":187020},{"activity":{"trained":"light"},"dose":{"work":35,"strain":22,"care":0},"reading":188999},{"activity":{"trained":"heavy"},"dose":{"work":100,"strain":120,"care":0},"reading":187156},{"activity":{"trained":"solid"},"dose":{"work":70,"strain":60,"care":0},"reading":188213},{"activity":{"trained":"rest"},"dose":{"work":0,"strain":0,"care":0},"reading":189931},{"activity":{"trained":"solid"},"dose":{"work":70,"strain":60,"care":0},"reading":189747},{"activity":{"trained":"light"},"dose":{"work":35,"strain":22,"care":0},"reading":191206},{"activity":{"trained":"light"},"dose":{"work":35,"strain":22,"care":0},"reading":192194},{"activity":{"trained":"rest"},"dose":{"work":0,"strain":0,"care":0},"reading":193472},{"activity":{"trained":"rest"},"dose":{"work":0,"strain":45,"care":0},"reading":194422},{"activity":"competed","dose":{"work":0,"strain":230,"care":0},"reading":189191},{"activity":{"trained":"rest"},"dose":{"work":0,"strain":0,"care":0},"reading":190487},{"activity":{"trained":"heavy"},"dose":{"work":112,"strain":120,"care":0},"reading":191301},{"activity":{"trained":"light"},"dose":{"work":39,"strain":22,"care":0},"reading":193022},{"activity":{"trained":"solid"},"dose":{"work":78,"strain":60,"care":0},"reading":193254},{"activity":{"trained":"light"},"dose":{"work":39,"strain":22,"care":0},"reading":193576},{"activity":{"trained":"heavy"},"dose":{"work":112,"strain":120,"care":0},"reading":192626},{"activity":{"trained":"solid"},"dose":{"work":78,"strain":60,"care":0},"reading":194699},{"activity":{"trained":"rest"},"dose":{"work":0,"strain":0,"care":0},"reading":195347},{"activity":{"trained":"heavy"},"dose":{"work":112,"strain":120,"care":0},"reading":192958},{"activity":{"trained":"light"},"dose":{"work":39,"strain":22,"care":0},"reading":195367},{"activity":{"trained":"solid"},"dose":{"work":78,"strain":60,"care":0},"reading":197272},{"activity":{"trained":"light"},"dose":{"work":39,"strain":22,"care":0},"reading":198972},{"activity":{"trained":"heavy"},"dose":{"work":112,"strain":120,"care":0},"reading":195866},{"activity":{"trained":"solid"},"dose":{"work":78,"strain":60,"care":0},"reading":196273},{"activity":{"trained":"rest"},"dose":{"work":0,"strain":0,"care":0},"reading":199107},{"activity":{"trained":"solid"},"dose":{"work":78,"strain":60,"care":0},"reading":199530},{"activity":{"trained":"light"},"dose":{"work":39,"strain":22,"care":0},"reading":201103},{"activity":{"trained":"light"},"dose":{"work":39,"strain":22,"care":0},"reading":200093},{"activity":{"trained":"rest"},"dose":{"work":0,"strain":0,"care":0},"reading":203002},{"activity":{"trained":"rest"},"dose":{"work":0,"strain":90,"care":0},"reading":201159},{"activity":"competed","dose":{"work":0,"strain":230,"care":0},"reading":197676},{"activity":{"trained":"rest"},"dose":{"work":0,"strain":0,"care":0},"reading":199484},{"activity":{"trained":"heavy"},"dose":{"work":112,"strain":120,"care":2},"reading":199030},{"activity":{"trained":"light"},"dose":{"work":39,"strain":22,"care":2},"reading":201125},{"activity":{"trained":"solid"},"dose":{"work":78,"strain":60,"care":2},"reading":200614},{"activity":{"trained":"light"},"dose":{"work":39,"strain":22,"care":2},"reading":202088},{"activity":{"trained":"heavy"},"dose":{"work":112,"strain":120,"care":2},"reading":200969},{"activity":{"trained":"solid"},"dose":{"work":78,"strain":60,"care":2},"reading":201479},{"activity":{"trained":"rest"},"dose":{"work":0,"strain":0,"care":2},"reading":203403},{"activity":{"trained":"heavy"},"dose":{"work":112,"strain":120,"care":2},"reading":203001},{"activity":{"trained":"light"},"dose":{"work":39,"strain":22,"care":2},"reading":204197},{"activity":{"trained":"solid"},"dose":{"work":78,"strain":60,"care":2},"reading":204815},{"activity":{"trained":"light"},"dose":{"work":39,"strain":22,"care":2},"reading":206464},{"activity":{"trained":"heavy"},"dose":{"work":112,"strain":120,"care":2},"reading":205021},{"activity":{"trained":"solid"},"dose":{"work":78,"strain":60,"care":2},"reading":204852},{"activity":{"trained":"rest"},"dose":{"work":0,"strain":0,"care":2},"reading":207216},{"activity":{"trained":"solid"},"dose":{"work":78,"strain":60,"care":2},"reading":207548},{"activity":{"trained":"light"},"dose":{"work":39,"strain":22,"care":2},"reading":208185},{"activity":{"trained":"light"},"dose":{"work":39,"strain":22,"care":2},"reading":209671},{"activity":{"trained":"rest"},"dose":{"work":0,"strain":0,"care":2},"reading":210225},{"activity":{"trained":"rest"},"dose":{"work":0,"strain":135,"care":2},"reading":208341},{"activity":"competed","dose":{"work":0,"strain":230,"care":2},"reading":205080},{"activity":{"trained":"rest"},"dose":{"work":0,"strain":0,"care":2},"reading":206877},{"activity":{"trained":"heavy"},"dose":{"work":126,"strain":120,"care":2},"reading":207004},{"activity":{"trained":"light"},"dose":{"work":44,"strain":22,"care":2},"reading":206957},{"activity":{"trained":"solid"},"dose":{"work":88,"strain":60,"care":2},"reading":207957},{"activity":{"trained":"light"},"dose":{"work":44,"strain":22,"care":2},"reading":209363},{"activity":{"trained":"heavy"},"dose":{"work":126,"strain":120,"care":2},"reading":209107},{"activity":{"trained":"solid"},"dose":{"work":88,"strain":60,"care":2},"reading":209933},{"activity":{"trained":"rest"},"dose":{"work":0,"strain":0,"care":2},"reading":211635},{"activity":{"trained":"heavy"},"dose":{"work":126,"strain":120,"care":2},"reading":210356},{"activity":{"trained":"light"},"dose":{"work":44,"strain":22,"care":2},"reading":212124},{"activity":{"trained":"solid"},"dose":{"work":88,"strain":60,"care":2},"reading":212217},{"activity":{"trained":"light"},"dose":{"work":44,"strain":22,"care":2},"reading":213185},{"activity":{"trained":"heavy"},"dose":{"work":126,"strain":120,"care":2},"reading":213137},{"activity":{"trained":"solid"},"dose":{"work":88,"strain":60,"care":2},"reading":213640},{"activity":{"trained":"rest"},"dose":{"work":0,"strain":0,"care":2},"reading":214792},{"activity":{"trained":"solid"},"dose":{"work":88,"strain":60,"care":2},"reading":214844},{"activity":{"trained":"light"},"dose":{"work":44,"strain":22,"care":2},"reading":215503},{"activity":{"trained":"light"},"dose":{"work":44,"strain":22,"care":2},"reading":217498},{"activity":{"trained":"rest"},"dose":{"work":0,"strain":0,"care":2},"reading":217882},{"activity":{"trained":"rest"},"dose":{"work":0,"strain":90,"care":2},"reading":216269},{"activity":"competed","dose":{"work":0,"strain":230,"care":2},"reading":213871},{"activity":{"trained":"rest"},"dose":{"work":0,"strain":0,"care":2},"reading":215988},{"activity":{"trained":"solid"},"dose":{"work":88,"strain":60,"care":2},"reading":215251},{"activity":{"trained":"light"},"dose":{"work":44,"strain":22,"care":2},"reading":216823},{"activity":{"trained":"light"},"dose":{"work":44,"strain":22,"care":2},"reading":217171},{"activity":{"trained":"rest"},"dose":{"work":0,"strain":0,"care":2},"reading":217696},{"activity":{"trained":"rest"},"dose":{"work":0,"strain":0,"care":2},"reading":218209},{"activity":"competed","dose":{"work":0,"strain":230,"care":2},"reading":214721},{"activity":{"trained":"rest"},"dose":{"work":0,"strain":0,"care":2},"reading":215982},{"activity":{"trained":"heavy"},"dose":{"work":126,"strain":120,"care":2},"reading":214843},{"activity":{"trained":"light"},"dose":{"work":44,"strain":22,"care":2},"reading":215908},{"activity":{"trained":"solid"},"dose":{"work":88,"strain":60,"care":2},"reading":216628},{"activity":{"trained":"light"},"dose":{"work":44,"strain":22,"care":2},"reading":216943},{"activity":{"trained":"heavy"},"dose":{"work":126,"strain":120,"care":2},"reading":215788},{"activity":{"trained":"solid"},"dose":{"work":88,"strain":60,"care":2},"reading":217886},{"activity":{"trained":"rest"},"dose":{"work":0,"strain":0,"care":2},"reading":218798},{"activity":{"trained":"solid"},"dose":{"work":88,"strain":60,"care":2},"reading":218756},{"activity":{"trained":"light"},"dose":{"work":44,"strain":22,"care":2},"reading":220533},{"activity":{"trained":"light"},"dose":{"work":44,"strain":22,"care":2},"reading":220799},{"activity":{"trained":"rest"},"dose":{"work":0,"strain":0,"care":2},"reading":220825},{"activity":{"trained":"rest"},"dose":{"work":0,"strain":45,"care":2},"reading":220475},{"activity":"competed","dose":{"work":0,"strain":230,"care":2},"reading":217076},{"activity":{"trained":"rest"},"dose":{"work":0,"strain":0,"care":2},"reading":218568},{"activity":{"trained":"heavy"},"dose":{"work":126,"strain":120,"care":2},"reading":217684},{"activity":{"trained":"light"},"dose":{"work":44,"strain":22,"care":2},"reading":220008},{"activity":{"trained":"solid"},"dose":{"work":88,"strain":60,"care":2},"reading":219213},{"activity":{"trained":"light"},"dose":{"work":44,"strain":22,"care":2},"reading":220643},{"activity":{"trained":"heavy"},"dose":{"work":126,"strain":120,"care":2},"reading":218652},{"activity":{"trained":"solid"},"dose":{"work":88,"strain":60,"care":2},"reading":219721},{"activity":{"trained":"rest"},"dose":{"work":0,"strain":0,"care":2},"reading":221276},{"activity":{"trained":"heavy"},"dose":{"work":126,"strain":120,"care":2},"reading":221231},{"activity":{"trained":"light"},"dose":{"work":44,"strain":22,"care":2},"reading":221791},{"activity":{"trained":"solid"},"dose":{"work":88,"strain":60,"care":2},"reading":222614},{"activity":{"trained":"light"},"dose":{"work":44,"strain":22,"care":2},"reading":223133},{"activity":{"trained":"heavy"},"dose":{"work":126,"strain":120,"care":2},"reading":222326},{"activity":{"trained":"solid"},"dose":{"work":88,"strain":60,"care":2},"reading":223497},{"activity":{"trained":"rest"},"dose":{"work":0,"strain":0,"care":2},"reading":225147},{"activity":{"trained":"solid"},"dose":{"work":88,"strain":60,"care":2},"reading":225374},{"activity":{"trained":"light"},"dose":{"work":44,"strain":22,"care":2},"reading":226461},{"activity":{"trained":"light"},"dose":{"work":44,"strain":22,"care":2},"reading":226743},{"activity":{"trained":"rest"},"dose":{"work":0,"strain":0,"care":2},"reading":227771},{"activity":{"trained":"rest"},"dose":{"work":0,"strain":90,"care":2},"reading":226240},{"activity":"competed","dose":{"work":0,"strain":230,"care":2},"reading":222836},{"activity":{"trained":"rest"},"dose":{"work":0,"strain":0,"care":2},"reading":224237}],"rates":{"gain":1,"tiring":1,"recovery":5},"plan":["heavy","light","solid","light","heavy","solid"],"routine":["heavy","light","solid","light","heavy","solid"],"guess":{"gain":3,"tiring":3,"recovery":3}},{"person":"mei","log":[{"activity":{"trained":"solid"},"dose":{"work":70,"strain":60,"care":0},"reading":170915},{"activity":{"trained":"light"},"dose":{"work":35,"strain":22,"care":0},"reading":171324},{"activity":{"trained":"solid"},"dose":{"work":70,"strain":60,"care":0},"reading":169541},{"activity":{"trained":"rest"},"dose":{"work":0,"strain":0,"care":0},"reading":170676},{"activity":{"trained":"heavy"},"dose":{"work":100,"strain":120,"care":0},"reading":168002},{"activity":{"trained":"light"},"dose":{"work":35,"strain":22,"care":0},"reading":168815},{"activity":{"trained":"rest"},"dose":{"work":0,"strain":0,"care":0},"reading":170513},{"activity":{"trained":"heavy"},"dose":{"work":100,"strain":120,"care":0},"reading":169538},{"activity":{"trained":"heavy"},"dose":{"work":100,"strain":120,"care":0},"reading":167131},{"activity":{"trained":"solid"},"dose":{"work":70,"strain":60,"care":0},"reading":168611},{"activity":{"trained":"heavy"},"dose":{"work":100,"strain":120,"care":0},"reading":167568},{"activity":{"trained":"heavy"},"dose":{"work":100,"strain":120,"care":0},"reading":167302},{"activity":{"trained":"rest"},"dose":{"work":0,"strain":0,"care":0},"reading":169087},{"activity":{"trained":"rest"},"dose":{"work":0,"strain":0,"care":0},"reading":171934},{"activity":{"trained":"rest"},"dose":{"work":0,"strain":0,"care":0},"reading":172141},{"activity":{"trained":"rest"},"dose":{"work":0,"strain":0,"care":0},"reading":173771},{"activity":{"trained":"light"},"dose":{"work":35,"strain":22,"care":0},"reading":176368},{"activity":{"trained":"rest"},"dose":{"work":0,"strain":0,"care":0},"reading":177017},{"activity":{"trained":"solid"},"dose":{"work":70,"strain":60,"care":0},"reading":175956},{"activity":{"trained":"light"},"dose":{"work":35,"strain":22,"care":0},"reading":178430},{"activity":{"trained":"rest"},"dose":{"work":0,"strain":0,"care":0},"reading":178002},{"activity":{"trained":"solid"},"dose":{"work":70,"strain":60,"care":0},"reading":178212},{"activity":{"trained":"light"},"dose":{"work":35,"strain":22,"care":0},"reading":178184},{"activity":{"trained":"light"},"dose":{"work":35,"strain":22,"care":0},"reading":177402},{"activity":{"trained":"rest"},"dose":{"work":0,"strain":0,"care":0},"reading":179591},{"activity":{"trained":"rest"},"dose":{"work":0,"strain":0,"care":0},"reading":182082},{"activity":"competed","dose":{"work":0,"strain":230,"care":0},"reading":176328},{"activity":{"trained":"rest"},"dose":{"work":0,"strain":0,"care":0},"reading":176759},{"activity":{"trained":"heavy"},"dose":{"work":100,"strain":120,"care":0},"reading":174087},{"activity":{"trained":"light"},"dose":{"work":35,"strain":22,"care":0},"reading":177688},{"activity":{"trained":"solid"},"dose":{"work":70,"strain":60,"care":0},"reading":175642},{"activity":{"trained":"light"},"dose":{"work":35,"strain":22,"care":0},"reading":178323},{"activity":{"trained":"heavy"},"dose":{"work":100,"strain":120,"care":0},"reading":176651},{"activity":{"trained":"solid"},"dose":{"work":70,"strain":60,"care":0},"reading":176196},{"activity":{"trained":"rest"},"dose":{"work":0,"strain":0,"care":0},"reading":180471},{"activity":{"trained":"solid"},"dose":{"work":70,"strain":60,"care":0},"reading":178324},{"activity":{"trained":"light"},"dose":{"work":35,"strain":22,"care":0},"reading":181606},{"activity":{"trained":"light"},"dose":{"work":35,"strain":22,"care":0},"reading":182165},{"activity":{"trained":"rest"},"dose":{"work":0,"strain":0,"care":0},"reading":183853},{"activity":{"trained":"rest"},"dose":{"work":0,"strain":45,"care":0},"reading":184235},{"activity":"competed","dose":{"work":0,"strain":230,"care":0},"reading":179277},{"activity":{"trained":"rest"},"dose":{"work":0,"strain":0,"care":0},"reading":179721},{"activity":{"trained":"heavy"},"dose":{"work":112,"strain":120,"care":0},"reading":177561},{"activity":{"trained":"light"},"dose":{"work":39,"strain":22,"care":0},"reading":180984},{"activity":{"trained":"solid"},"dose":{"work":78,"strain":60,"care":0},"reading":180491},{"activity":{"trained":"light"},"dose":{"work":39,"strain":22,"care":0},"reading":182028},{"activity":{"trained":"heavy"},"dose":{"work":112,"strain":120,"care":0},"reading":180456},{"activity":{"trained":"solid"},"dose":{"work":78,"strain":60,"care":0},"reading":181826},{"activity":{"trained":"rest"},"dose":{"work":0,"strain":0,"care":0},"reading":184734},{"activity":{"trained":"heavy"},"dose":{"work":112,"strain":120,"care":0},"reading":181632},{"activity":{"trained":"light"},"dose":{"work":39,"strain":22,"care":0},"reading":184561},{"activity":{"trained":"solid"},"dose":{"work":78,"strain":60,"care":0},"reading":184900},{"activity":{"trained":"light"},"dose":{"work":39,"strain":22,"care":0},"reading":186113},{"activity":{"trained":"heavy"},"dose":{"work":112,"strain":120,"care":0},"reading":183398},{"activity":{"trained":"solid"},"dose":{"work":78,"strain":60,"care":0},"reading":186449},{"activity":{"trained":"rest"},"dose":{"work":0,"strain":0,"care":0},"reading":187780},{"activity":{"trained":"heavy"},"dose":{"work":112,"strain":120,"care":0},"reading":186755},{"activity":{"trained":"light"},"dose":{"work":39,"strain":22,"care":0},"reading":188041},{"activity":{"trained":"solid"},"dose":{"work":78,"strain":60,"care":0},"reading":188772},{"activity":{"trained":"light"},"dose":{"work":39,"strain":22,"care":0},"reading":189016},{"activity":{"trained":"heavy"},"dose":{"work":112,"strain":120,"care":0},"reading":189275},{"activity":{"trained":"solid"},"dose":{"work":78,"strain":60,"care":0},"reading":189815},{"activity":{"trained":"rest"},"dose":{"work":0,"strain":0,"care":0},"reading":192343},{"activity":{"trained":"heavy"},"dose":{"work":112,"strain":120,"care":2},"reading":190807},{"activity":{"trained":"light"},"dose":{"work":39,"strain":22,"care":2},"reading":193450},{"activity":{"trained":"solid"},"dose":{"work":78,"strain":60,"care":2},"reading":193304},{"activity":{"trained":"light"},"dose":{"work":39,"strain":22,"care":2},"reading":194312},{"activity":{"trained":"heavy"},"dose":{"work":112,"strain":120,"care":2},"reading":193768},{"activity":{"trained":"solid"},"dose":{"work":78,"strain":60,"care":2},"reading":194570},{"activity":{"trained":"rest"},"dose":{"work":0,"strain":0,"care":2},"reading":197357},{"activity":{"trained":"heavy"},"dose":{"work":112,"strain":120,"care":2},"reading":195638},{"activity":{"trained":"light"},"dose":{"work":39,"strain":22,"care":2},"reading":197792},{"activity":{"trained":"solid"},"dose":{"work":78,"strain":60,"care":2},"reading":197961},{"activity":{"trained":"light"},"dose":{"work":39,"strain":22,"care":2},"reading":198984},{"activity":{"trained":"heavy"},"dose":{"work":112,"strain":120,"care":2},"reading":197797},{"activity":{"trained":"solid"},"dose":{"work":78,"strain":60,"care":2},"reading":198799},{"activity":{"trained":"rest"},"dose":{"work":0,"strain":0,"care":2},"reading":200527},{"activity":{"trained":"solid"},"dose":{"work":78,"strain":60,"care":2},"reading":201351},{"activity":{"trained":"light"},"dose":{"work":39,"strain":22,"care":2},"reading":202047},{"activity":{"trained":"light"},"dose":{"work":39,"strain":22,"care":2},"reading":203275},{"activity":{"trained":"rest"},"dose":{"work":0,"strain":0,"care":2},"reading":205467},{"activity":{"trained":"rest"},"dose":{"work":0,"strain":135,"care":2},"reading":201553},{"activity":"competed","dose":{"work":0,"strain":230,"care":2},"reading":197993},{"activity":{"trained":"rest"},"dose":{"work":0,"strain":0,"care":2},"reading":199600},{"activity":{"trained":"heavy"},"dose":{"work":126,"strain":120,"care":2},"reading":198668},{"activity":{"trained":"light"},"dose":{"work":44,"strain":22,"care":2},"reading":200836},{"activity":{"trained":"solid"},"dose":{"work":88,"strain":60,"care":2},"reading":200744},{"activity":{"trained":"light"},"dose":{"work":44,"strain":22,"care":2},"reading":202799},{"activity":{"trained":"heavy"},"dose":{"work":126,"strain":120,"care":2},"reading":201840},{"activity":{"trained":"solid"},"dose":{"work":88,"strain":60,"care":2},"reading":201908},{"activity":{"trained":"rest"},"dose":{"work":0,"strain":0,"care":2},"reading":203789},{"activity":{"trained":"heavy"},"dose":{"work":126,"strain":120,"care":2},"reading":203305},{"activity":{"trained":"light"},"dose":{"work":44,"strain":22,"care":2},"reading":204055},{"activity":{"trained":"solid"},"dose":{"work":88,"strain":60,"care":2},"reading":205183},{"activity":{"trained":"light"},"dose":{"work":44,"strain":22,"care":2},"reading":206793},{"activity":{"trained":"heavy"},"dose":{"work":126,"strain":120,"care":2},"reading":204902},{"activity":{"trained":"solid"},"dose":{"work":88,"strain":60,"care":2},"reading":206930},{"activity":{"trained":"rest"},"dose":{"work":0,"strain":0,"care":2},"reading":207812},{"activity":{"trained":"heavy"},"dose":{"work":126,"strain":120,"care":2},"reading":206473},{"activity":{"trained":"light"},"dose":{"work":44,"strain":22,"care":2},"reading":208382},{"activity":{"trained":"solid"},"dose":{"work":88,"strain":60,"care":2},"reading":209743},{"activity":{"trained":"light"},"dose":{"work":44,"strain":22,"care":2},"reading":210382},{"activity":{"trained":"heavy"},"dose":{"work":126,"strain":120,"care":2},"reading":208809},{"activity":{"trained":"solid"},"dose":{"work":88,"strain":60,"care":2},"reading":210326},{"activity":{"trained":"rest"},"dose":{"work":0,"strain":0,"care":2},"reading":212371},{"activity":{"trained":"solid"},"dose":{"work":88,"strain":60,"care":2},"reading":212679},{"activity":{"trained":"light"},"dose":{"work":44,"strain":22,"care":2},"reading":213162},{"activity":{"trained":"light"},"dose":{"work":44,"strain":22,"care":2},"reading":215213},{"activity":{"trained":"rest"},"dose":{"work":0,"strain":0,"care":2},"reading":216117},{"activity":{"trained":"rest"},"dose":{"work":0,"strain":0,"care":2},"reading":217572},{"activity":"competed","dose":{"work":0,"strain":230,"care":2},"reading":211485},{"activity":{"trained":"rest"},"dose":{"work":0,"strain":0,"care":2},"reading":212748},{"activity":{"trained":"heavy"},"dose":{"work":126,"strain":120,"care":2},"reading":211876},{"activity":{"trained":"light"},"dose":{"work":44,"strain":22,"care":2},"reading":213406},{"activity":{"trained":"solid"},"dose":{"work":88,"strain":60,"care":2},"reading":214080},{"activity":{"trained":"light"},"dose":{"work":44,"strain":22,"care":2},"reading":215067},{"activity":{"trained":"heavy"},"dose":{"work":126,"strain":120,"care":2},"reading":213477},{"activity":{"trained":"solid"},"dose":{"work":88,"strain":60,"care":2},"reading":213728},{"activity":{"trained":"rest"},"dose":{"work":0,"strain":0,"care":2},"reading":216115},{"activity":{"trained":"heavy"},"dose":{"work":126,"strain":120,"care":2},"reading":214717},{"activity":{"trained":"light"},"dose":{"work":44,"strain":22,"care":2},"reading":215427},{"activity":{"trained":"solid"},"dose":{"work":88,"strain":60,"care":2},"reading":216487},{"activity":{"trained":"light"},"dose":{"work":44,"strain":22,"care":2},"reading":217772},{"activity":{"trained":"heavy"},"dose":{"work":126,"strain":120,"care":2},"reading":216772},{"activity":{"trained":"solid"},"dose":{"work":88,"strain":60,"care":2},"reading":217555},{"activity":{"trained":"rest"},"dose":{"work":0,"strain":0,"care":2},"reading":219544},{"activity":{"trained":"heavy"},"dose":{"work":126,"strain":120,"care":2},"reading":217677},{"activity":{"trained":"light"},"dose":{"work":44,"strain":22,"care":2},"reading":218869},{"activity":{"trained":"solid"},"dose":{"work":88,"strain":60,"care":2},"reading":219543},{"activity":{"trained":"light"},"dose":{"work":44,"strain":22,"care":2},"reading":221885},{"activity":{"trained":"heavy"},"dose":{"work":126,"strain":120,"care":2},"reading":219654},{"activity":{"trained":"solid"},"dose":{"work":88,"strain":60,"care":2},"reading":220545},{"activity":{"trained":"rest"},"dose":{"work":0,"strain":0,"care":2},"reading":222357},{"activity":{"trained":"heavy"},"dose":{"work":126,"strain":120,"care":2},"reading":221082},{"activity":{"trained":"light"},"dose":{"work":44,"strain":22,"care":2},"reading":223041},{"activity":{"trained":"solid"},"dose":{"work":88,"strain":60,"care":2},"reading":223475},{"activity":{"trained":"light"},"dose":{"work":44,"strain":22,"care":2},"reading":224512},{"activity":{"trained":"heavy"},"dose":{"work":126,"strain":120,"care":2},"reading":222727},{"activity":{"trained":"solid"},"dose":{"work":88,"strain":60,"care":2},"reading":224616},{"activity":{"trained":"rest"},"dose":{"work":0,"strain":0,"care":2},"reading":225679},{"activity":{"trained":"solid"},"dose":{"work":88,"strain":60,"care":2},"reading":225699},{"activity":{"trained":"light"},"dose":{"work":44,"strain":22,"care":2},"reading":227167},{"activity":{"trained":"light"},"dose":{"work":44,"strain":22,"care":2},"reading":227738},{"activity":{"trained":"rest"},"dose":{"work":0,"strain":0,"care":2},"reading":229474},{"activity":{"trained":"rest"},"dose":{"work":0,"strain":90,"care":2},"reading":227398},{"activity":"competed","dose":{"work":0,"strain":230,"care":2},"reading":222791},{"activity":{"trained":"rest"},"dose":{"work":0,"strain":0,"care":2},"reading":224219}],"rates":{"gain":3,"tiring":2,"recovery":3},"plan":["heavy","light","solid","light","heavy","solid"],"routine":["heavy","light","solid","light","heavy","solid"],"guess":{"gain":3,"tiring":3,"recovery":3}},{"person":"tomas","log":[{"activity":{"trained":"solid"},"dose":{"work":70,"strain":60,"care":0},"reading":195213},{"activity":{"trained":"light"},"dose":{"work":35,"strain":22,"care":0},"reading":193487},{"activity":{"trained":"solid"},"dose":{"work":70,"strain":60,"care":0},"reading":193363},{"activity":{"trained":"rest"},"dose":{"work":0,"strain":0,"care":0},"reading":195632},{"activity":{"trained":"heavy"},"dose":{"work":100,"strain":120,"care":0},"reading":193253},{"activity":{"trained":"light"},"dose":{"work":35,"strain":22,"care":0},"reading":192708},{"activity":{"trained":"rest"},"dose":{"work":0,"strain":0,"care":0},"reading":194284},{"activity":{"trained":"heavy"},"dose":{"work":100,"strain":120,"care":0},"reading":193998},{"activity":{"trained":"heavy"},"dose":{"work":100,"strain":120,"care":0},"reading":192184},{"activity":{"trained":"solid"},"dose":{"work":70,"strain":60,"care":0},"reading":193261},{"activity":{"trained":"heavy"},"dose":{"work":100,"strain":120,"care":0},"reading":192380},{"activity":{"trained":"heavy"},"dose":{"work":100,"strain":120,"care":0},"reading":189764},{"activity":{"trained":"rest"},"dose":{"work":0,"strain":0,"care":0},"reading":192379},{"activity":{"trained":"rest"},"dose":{"work":0,"strain":0,"care":0},"reading":194015},{"activity":{"trained":"rest"},"dose":{"work":0,"strain":0,"care":0},"reading":196824},{"activity":{"trained":"rest"},"dose":{"work":0,"strain":0,"care":0},"reading":198055},{"activity":{"trained":"light"},"dose":{"work":35,"strain":22,"care":0},"reading":198041},{"activity":{"trained":"rest"},"dose":{"work":0,"strain":0,"care":0},"reading":199264},{"activity":{"trained":"solid"},"dose":{"work":70,"strain":60,"care":0},"reading":199644},{"activity":{"trained":"light"},"dose":{"work":35,"strain":22,"care":0},"reading":198999},{"activity":{"trained":"rest"},"dose":{"work":0,"strain":0,"care":0},"reading":200260},{"activity":{"trained":"heavy"},"dose":{"work":112,"strain":120,"care":0},"reading":198381},{"activity":{"trained":"light"},"dose":{"work":39,"strain":22,"care":0},"reading":199376},{"activity":{"trained":"solid"},"dose":{"work":78,"strain":60,"care":0},"reading":200982},{"activity":{"trained":"light"},"dose":{"work":39,"strain":22,"care":0},"reading":199554},{"activity":{"trained":"heavy"},"dose":{"work":112,"strain":120,"care":0},"reading":200478},{"activity":{"trained":"solid"},"dose":{"work":78,"strain":60,"care":0},"reading":200047},{"activity":{"trained":"rest"},"dose":{"work":0,"strain":0,"care":0},"reading":200504},{"activity":{"trained":"heavy"},"dose":{"work":112,"strain":120,"care":0},"reading":202042},{"activity":{"trained":"light"},"dose":{"work":39,"strain":22,"care":0},"reading":201658},{"activity":{"trained":"solid"},"dose":{"work":78,"strain":60,"care":0},"reading":201293},{"activity":{"trained":"light"},"dose":{"work":39,"strain":22,"care":0},"reading":204252},{"activity":{"trained":"heavy"},"dose":{"work":112,"strain":120,"care":0},"reading":201322},{"activity":{"trained":"solid"},"dose":{"work":78,"strain":60,"care":0},"reading":201402},{"activity":{"trained":"rest"},"dose":{"work":0,"strain":0,"care":0},"reading":204953},{"activity":{"trained":"solid"},"dose":{"work":78,"strain":60,"care":0},"reading":203236},{"activity":{"trained":"light"},"dose":{"work":39,"strain":22,"care":0},"reading":205165},{"activity":{"trained":"light"},"dose":{"work":39,"strain":22,"care":0},"reading":205081},{"activity":{"trained":"rest"},"dose":{"work":0,"strain":0,"care":0},"reading":206609},{"activity":{"trained":"rest"},"dose":{"work":0,"strain":90,"care":0},"reading":207670},{"activity":"competed","dose":{"work":0,"strain":230,"care":0},"reading":203423},{"activity":{"trained":"rest"},"dose":{"work":0,"strain":0,"care":0},"reading":204979},{"activity":{"trained":"heavy"},"dose":{"work":112,"strain":120,"care":2},"reading":204776},{"activity":{"trained":"light"},"dose":{"work":39,"strain":22,"care":2},"reading":205520},{"activity":{"trained":"solid"},"dose":{"work":78,"strain":60,"care":2},"reading":206050},{"activity":{"trained":"light"},"dose":{"work":39,"strain":22,"care":2},"reading":206631},{"activity":{"trained":"heavy"},"dose":{"work":112,"strain":120,"care":2},"reading":206414},{"activity":{"trained":"solid"},"dose":{"work":78,"strain":60,"care":2},"reading":207579},{"activity":{"trained":"rest"},"dose":{"work":0,"strain":0,"care":2},"reading":209551},{"activity":{"trained":"heavy"},"dose":{"work":112,"strain":120,"care":2},"reading":208352},{"activity":{"trained":"light"},"dose":{"work":39,"strain":22,"care":2},"reading":210125},{"activity":{"trained":"solid"},"dose":{"work":78,"strain":60,"care":2},"reading":209203},{"activity":{"trained":"light"},"dose":{"work":39,"strain":22,"care":2},"reading":211795},{"activity":{"trained":"heavy"},"dose":{"work":112,"strain":120,"care":2},"reading":210100},{"activity":{"trained":"solid"},"dose":{"work":78,"strain":60,"care":2},"reading":211800},{"activity":{"trained":"rest"},"dose":{"work":0,"strain":0,"care":2},"reading":213030},{"activity":{"trained":"solid"},"dose":{"work":78,"strain":60,"care":2},"reading":213360},{"activity":{"trained":"light"},"dose":{"work":39,"strain":22,"care":2},"reading":213842},{"activity":{"trained":"light"},"dose":{"work":39,"strain":22,"care":2},"reading":215021},{"activity":{"trained":"rest"},"dose":{"work":0,"strain":0,"care":2},"reading":216669},{"activity":{"trained":"rest"},"dose":{"work":0,"strain":135,"care":2},"reading":214725},{"activity":"competed","dose":{"work":0,"strain":230,"care":2},"reading":210719},{"activity":{"trained":"rest"},"dose":{"work":0,"strain":0,"care":2},"reading":212946},{"activity":{"trained":"heavy"},"dose":{"work":126,"strain":120,"care":2},"reading":212679},{"activity":{"trained":"light"},"dose":{"work":44,"strain":22,"care":2},"reading":212605},{"activity":{"trained":"solid"},"dose":{"work":88,"strain":60,"care":2},"reading":213633},{"activity":{"trained":"light"},"dose":{"work":44,"strain":22,"care":2},"reading":214506},{"activity":{"trained":"heavy"},"dose":{"work":126,"strain":120,"care":2},"reading":213915},{"activity":{"trained":"solid"},"dose":{"work":88,"strain":60,"care":2},"reading":214051},{"activity":{"trained":"rest"},"dose":{"work":0,"strain":0,"care":2},"reading":217275},{"activity":{"trained":"heavy"},"dose":{"work":126,"strain":120,"care":2},"reading":214967},{"activity":{"trained":"light"},"dose":{"work":44,"strain":22,"care":2},"reading":217330},{"activity":{"trained":"solid"},"dose":{"work":88,"strain":60,"care":2},"reading":217401},{"activity":{"trained":"light"},"dose":{"work":44,"strain":22,"care":2},"reading":218416},{"activity":{"trained":"heavy"},"dose":{"work":126,"strain":120,"care":2},"reading":218225},{"activity":{"trained":"solid"},"dose":{"work":88,"strain":60,"care":2},"reading":219004},{"activity":{"trained":"rest"},"dose":{"work":0,"strain":0,"care":2},"reading":219878},{"activity":{"trained":"solid"},"dose":{"work":88,"strain":60,"care":2},"reading":220377},{"activity":{"trained":"light"},"dose":{"work":44,"strain":22,"care":2},"reading":221147},{"activity":{"trained":"light"},"dose":{"work":44,"strain":22,"care":2},"reading":222858},{"activity":{"trained":"rest"},"dose":{"work":0,"strain":0,"care":2},"reading":224038},{"activity":{"trained":"rest"},"dose":{"work":0,"strain":90,"care":2},"reading":223430},{"activity":"competed","dose":{"work":0,"strain":230,"care":2},"reading":219698},{"activity":{"trained":"rest"},"dose":{"work":0,"strain":0,"care":2},"reading":221176},{"activity":{"trained":"solid"},"dose":{"work":88,"strain":60,"care":2},"reading":221019},{"activity":{"trained":"light"},"dose":{"work":44,"strain":22,"care":2},"reading":222344},{"activity":{"trained":"light"},"dose":{"work":44,"strain":22,"care":2},"reading":222595},{"activity":{"trained":"rest"},"dose":{"work":0,"strain":0,"care":2},"reading":223722},{"activity":{"trained":"rest"},"dose":{"work":0,"strain":0,"care":2},"reading":225368},{"activity":"competed","dose":{"work":0,"strain":230,"care":2},"reading":220365},{"activity":{"trained":"rest"},"dose":{"work":0,"strain":0,"care":2},"reading":221292},{"activity":{"trained":"heavy"},"dose":{"work":126,"strain":120,"care":2},"reading":220799},{"activity":{"trained":"light"},"dose":{"work":44,"strain":22,"care":2},"reading":221740},{"activity":{"trained":"solid"},"dose":{"work":88,"strain":60,"care":2},"reading":222691},{"activity":{"trained":"light"},"dose":{"work":44,"strain":22,"care":2},"reading":223091},{"activity":{"trained":"heavy"},"dose":{"work":126,"strain":120,"care":2},"reading":222420},{"activity":{"trained":"solid"},"dose":{"work":88,"strain":60,"care":2},"reading":222665},{"activity":{"trained":"rest"},"dose":{"work":0,"strain":0,"care":2},"reading":224345},{"activity":{"trained":"solid"},"dose":{"work":88,"strain":60,"care":2},"reading":224421},{"activity":{"trained":"light"},"dose":{"work":44,"strain":22,"care":2},"reading":225207},{"activity":{"trained":"light"},"dose":{"work":44,"strain":22,"care":2},"reading":226189},{"activity":{"trained":"rest"},"dose":{"work":0,"strain":0,"care":2},"reading":228325},{"activity":{"trained":"rest"},"dose":{"work":0,"strain":45,"care":2},"reading":228083},{"activity":"competed","dose":{"work":0,"strain":230,"care":2},"reading":223339},{"activity":{"trained":"rest"},"dose":{"work":0,"strain":0,"care":2},"reading":224404},{"activity":{"trained":"heavy"},"dose":{"work":126,"strain":120,"care":2},"reading":224044},{"activity":{"trained":"light"},"dose":{"work":44,"strain":22,"care":2},"reading":225222},{"activity":{"trained":"solid"},"dose":{"work":88,"strain":60,"care":2},"reading":225530},{"activity":{"trained":"light"},"dose":{"work":44,"strain":22,"care":2},"reading":227198},{"activity":{"trained":"heavy"},"dose":{"work":126,"strain":120,"care":2},"reading":225515},{"activity":{"trained":"solid"},"dose":{"work":88,"strain":60,"care":2},"reading":226147},{"activity":{"trained":"rest"},"dose":{"work":0,"strain":0,"care":2},"reading":227183},{"activity":{"trained":"heavy"},"dose":{"work":126,"strain":120,"care":2},"reading":227407},{"activity":{"trained":"light"},"dose":{"work":44,"strain":22,"care":2},"reading":227701},{"activity":{"trained":"solid"},"dose":{"work":88,"strain":60,"care":2},"reading":228380},{"activity":{"trained":"light"},"dose":{"work":44,"strain":22,"care":2},"reading":229583},{"activity":{"trained":"heavy"},"dose":{"work":126,"strain":120,"care":2},"reading":227594},{"activity":{"trained":"solid"},"dose":{"work":88,"strain":60,"care":2},"reading":228259},{"activity":{"trained":"rest"},"dose":{"work":0,"strain":0,"care":2},"reading":230790},{"activity":{"trained":"solid"},"dose":{"work":88,"strain":60,"care":2},"reading":230630},{"activity":{"trained":"light"},"dose":{"work":44,"strain":22,"care":2},"reading":232678},{"activity":{"trained":"light"},"dose":{"work":44,"strain":22,"care":2},"reading":233937},{"activity":{"trained":"rest"},"dose":{"work":0,"strain":0,"care":2},"reading":233961},{"activity":{"trained":"rest"},"dose":{"work":0,"strain":90,"care":2},"reading":233003},{"activity":"competed","dose":{"work":0,"strain":230,"care":2},"reading":228056},{"activity":{"trained":"rest"},"dose":{"work":0,"strain":0,"care":2},"reading":230739}],"rates":{"gain":2,"tiring":1,"recovery":2},"plan":["heavy","light","solid","light","heavy","solid"],"routine":["heavy","light","solid","light","heavy","solid"],"guess":{"gain":3,"tiring":3,"recovery":3}},{"person":"imani","log":[{"activity":{"trained":"solid"},"dose":{"work":70,"strain":60,"care":0},"reading":211648},{"activity":{"trained":"light"},"dose":{"work":35,"strain":22,"care":0},"reading":210162},{"activity":{"trained":"solid"},"dose":{"work":70,"strain":60,"care":0},"reading":209391},{"activity":{"trained":"rest"},"dose":{"work":0,"strain":0,"care":0},"reading":211032},{"activity":{"trained":"heavy"},"dose":{"work":100,"strain":120,"care":0},"reading":204861},{"activity":{"trained":"light"},"dose":{"work":35,"strain":22,"care":0},"reading":208692},{"activity":{"trained":"rest"},"dose":{"work":0,"strain":0,"care":0},"reading":210919},{"activity":{"trained":"heavy"},"dose":{"work":100,"strain":120,"care":0},"reading":206545},{"activity":{"trained":"heavy"},"dose":{"work":100,"strain":120,"care":0},"reading":203465},{"activity":{"trained":"solid"},"dose":{"work":70,"strain":60,"care":0},"reading":203758},{"activity":{"trained":"heavy"},"dose":{"work":100,"strain":120,"care":0},"reading":200493},{"activity":{"trained":"heavy"},"dose":{"work":100,"strain":120,"care":0},"reading":199665},{"activity":{"trained":"rest"},"dose":{"work":0,"strain":0,"care":0},"reading":205272},{"activity":{"trained":"rest"},"dose":{"work":0,"strain":0,"care":0},"reading":208159},{"activity":{"trained":"rest"},"dose":{"work":0,"strain":0,"care":0},"reading":211452},{"activity":{"trained":"rest"},"dose":{"work":0,"strain":0,"care":0},"reading":212060},{"activity":{"trained":"light"},"dose":{"work":35,"strain":22,"care":0},"reading":213012},{"activity":{"trained":"rest"},"dose":{"work":0,"strain":0,"care":0},"reading":216423},{"activity":{"trained":"solid"},"dose":{"work":70,"strain":60,"care":0},"reading":213891},{"activity":{"trained":"light"},"dose":{"work":35,"strain":22,"care":0},"reading":216521},{"activity":{"trained":"rest"},"dose":{"work":0,"strain":0,"care":0},"reading":217781},{"activity":{"trained":"heavy"},"dose":{"work":126,"strain":120,"care":2},"reading":214254},{"activity":{"trained":"light"},"dose":{"work":44,"strain":22,"care":2},"reading":216023},{"activity":{"trained":"solid"},"dose":{"work":88,"strain":60,"care":2},"reading":215786},{"activity":{"trained":"light"},"dose":{"work":44,"strain":22,"care":2},"reading":217859},{"activity":{"trained":"heavy"},"dose":{"work":126,"strain":120,"care":2},"reading":215027},{"activity":{"trained":"solid"},"dose":{"work":88,"strain":60,"care":2},"reading":215140},{"activity":{"trained":"rest"},"dose":{"work":0,"strain":0,"care":2},"reading":217922},{"activity":{"trained":"heavy"},"dose":{"work":126,"strain":120,"care":2},"reading":215829},{"activity":{"trained":"light"},"dose":{"work":44,"strain":22,"care":2},"reading":218023},{"activity":{"trained":"solid"},"dose":{"work":88,"strain":60,"care":2},"reading":219004},{"activity":{"trained":"light"},"dose":{"work":44,"strain":22,"care":2},"reading":221645},{"activity":{"trained":"heavy"},"dose":{"work":126,"strain":120,"care":2},"reading":218885},{"activity":{"trained":"solid"},"dose":{"work":88,"strain":60,"care":2},"reading":218889},{"activity":{"trained":"rest"},"dose":{"work":0,"strain":0,"care":2},"reading":223483}],"rates":{"gain":5,"tiring":5,"recovery":3},"plan":["heavy","light","solid","light","heavy","solid"],"routine":["heavy","light","solid","light","heavy","solid"],"guess":{"gain":3,"tiring":3,"recovery":3}}],"gym":{"owned":["laptop","rack","sensor","ice_tub","bumpers","arch"]},"books":{"placings":[{"week":0,"meet":"church_hall","person":"bruno","snatch":81,"jerk":106,"total":187,"place":1},{"week":0,"meet":"church_hall","person":"ada","snatch":82,"jerk":101,"total":183,"place":2},{"week":0,"meet":"church_hall","person":"mei","snatch":83,"jerk":96,"total":179,"place":3},{"week":2,"meet":"dockyard","person":"bruno","snatch":81,"jerk":109,"total":190,"place":1},{"week":2,"meet":"dockyard","person":"ada","snatch":84,"jerk":103,"total":187,"place":3},{"week":2,"meet":"dockyard","person":"mei","snatch":85,"jerk":98,"total":183,"place":5},{"week":5,"meet":"regionals","person":"tomas","snatch":91,"jerk":115,"total":206,"place":1},{"week":5,"meet":"regionals","person":"bruno","snatch":86,"jerk":114,"total":200,"place":3},{"week":5,"meet":"regionals","person":"ada","snatch":85,"jerk":106,"total":191,"place":5},{"week":8,"meet":"seaside","person":"tomas","snatch":94,"jerk":119,"total":213,"place":1},{"week":8,"meet":"seaside","person":"bruno","snatch":86,"jerk":119,"total":205,"place":4},{"week":8,"meet":"seaside","person":"mei","snatch":92,"jerk":108,"total":200,"place":5},{"week":11,"meet":"nationals","person":"tomas","snatch":97,"jerk":123,"total":220,"place":4},{"week":11,"meet":"nationals","person":"bruno","snatch":93,"jerk":122,"total":215,"place":6},{"week":11,"meet":"nationals","person":"ada","snatch":94,"jerk":115,"total":209,"place":8},{"week":12,"meet":"church_hall","person":"tomas","snatch":99,"jerk":124,"total":223,"place":1},{"week":12,"meet":"church_hall","person":"mei","snatch":100,"jerk":116,"total":216,"place":2},{"week":12,"meet":"church_hall","person":"bruno","snatch":92,"jerk":120,"total":212,"place":3},{"week":14,"meet":"dockyard","person":"tomas","snatch":100,"jerk":128,"total":228,"place":1},{"week":14,"meet":"dockyard","person":"bruno","snatch":94,"jerk":127,"total":221,"place":2},{"week":14,"meet":"dockyard","person":"ada","snatch":98,"jerk":122,"total":220,"place":3},{"week":17,"meet":"regionals","person":"tomas","snatch":99,"jerk":129,"total":228,"place":1},{"week":17,"meet":"regionals","person":"mei","snatch":104,"jerk":122,"total":226,"place":2},{"week":17,"meet":"regionals","person":"bruno","snatch":96,"jerk":125,"total":221,"place":3}],"spent":2397}},"trip":{"meet":"brewery","party":[],"travel":"van"},"phase":"planning"}
