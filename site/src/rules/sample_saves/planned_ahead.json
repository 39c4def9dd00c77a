{"seed":1,"week":0,"club":{"lifters":[{"person":"ada","log":[{"activity":{"trained":"solid"},"dose":{"work":70,"strain":60,"care":0,"is_all_out":false},"reading":173773,"by_sensor":false},{"activity":{"trained":"light"},"dose":{"work":35,"strain":22,"care":0,"is_all_out":false},"reading":173515,"by_sensor":false},{"activity":{"trained":"solid"},"dose":{"work":70,"strain":60,"care":0,"is_all_out":false},"reading":172104,"by_sensor":false},{"activity":{"trained":"rest"},"dose":{"work":0,"strain":0,"care":0,"is_all_out":false},"reading":172223,"by_sensor":false},{"activity":{"trained":"heavy"},"dose":{"work":100,"strain":120,"care":0,"is_all_out":false},"reading":167887,"by_sensor":false},{"activity":{"trained":"light"},"dose":{"work":35,"strain":22,"care":0,"is_all_out":false},"reading":169715,"by_sensor":false},{"activity":{"trained":"rest"},"dose":{"work":0,"strain":0,"care":0,"is_all_out":false},"reading":171616,"by_sensor":false},{"activity":{"trained":"heavy"},"dose":{"work":100,"strain":120,"care":0,"is_all_out":false},"reading":168040,"by_sensor":false},{"activity":{"trained":"heavy"},"dose":{"work":100,"strain":120,"care":0,"is_all_out":false},"reading":165362,"by_sensor":false},{"activity":{"trained":"solid"},"dose":{"work":70,"strain":60,"care":0,"is_all_out":false},"reading":167013,"by_sensor":false},{"activity":{"trained":"heavy"},"dose":{"work":100,"strain":120,"care":0,"is_all_out":false},"reading":163794,"by_sensor":false},{"activity":{"trained":"heavy"},"dose":{"work":100,"strain":120,"care":0,"is_all_out":false},"reading":160830,"by_sensor":false},{"activity":{"trained":"rest"},"dose":{"work":0,"strain":0,"care":0,"is_all_out":false},"reading":166030,"by_sensor":false},{"activity":{"trained":"rest"},"dose":{"work":0,"strain":0,"care":0,"is_all_out":false},"reading":170336,"by_sensor":false},{"activity":{"trained":"rest"},"dose":{"work":0,"strain":0,"care":0,"is_all_out":false},"reading":171243,"by_sensor":false},{"activity":{"trained":"rest"},"dose":{"work":0,"strain":0,"care":0,"is_all_out":false},"reading":173657,"by_sensor":false},{"activity":{"trained":"light"},"dose":{"work":35,"strain":22,"care":0,"is_all_out":false},"reading":176181,"by_sensor":false},{"activity":{"trained":"rest"},"dose":{"work":0,"strain":0,"care":0,"is_all_out":false},"reading":178888,"by_sensor":false},{"activity":{"trained":"solid"},"dose":{"work":70,"strain":60,"care":0,"is_all_out":false},"reading":176744,"by_sensor":false},{"activity":{"trained":"light"},"dose":{"work":35,"strain":22,"care":0,"is_all_out":false},"reading":178166,"by_sensor":false},{"activity":{"trained":"rest"},"dose":{"work":0,"strain":0,"care":0,"is_all_out":false},"reading":179166,"by_sensor":false}],"rates":{"gain":5,"tiring":5,"recovery":3},"plan":["heavy","light","solid","light","heavy","solid"],"is_pencilled":false,"pencilled":[],"routine":["heavy","light","solid","light","heavy","solid"],"made_usual":[[1,["rest","rest","light","light","solid","solid"]],[8,["rest","rest","light","light","solid","solid"]]],"later_routines":[],"guess":{"gain":3,"tiring":3,"recovery":3}},{"person":"bruno","log":[{"activity":{"trained":"solid"},"dose":{"work":70,"strain":60,"care":0,"is_all_out":false},"reading":177163,"by_sensor":false},{"activity":{"trained":"light"},"dose":{"work":35,"strain":22,"care":0,"is_all_out":false},"reading":177972,"by_sensor":false},{"activity":{"trained":"solid"},"dose":{"work":70,"strain":60,"care":0,"is_all_out":false},"reading":176340,"by_sensor":false},{"activity":{"trained":"rest"},"dose":{"work":0,"strain":0,"care":0,"is_all_out":false},"reading":178579,"by_sensor":false},{"activity":{"trained":"heavy"},"dose":{"work":100,"strain":120,"care":0,"is_all_out":false},"reading":176177,"by_sensor":false},{"activity":{"trained":"light"},"dose":{"work":35,"strain":22,"care":0,"is_all_out":false},"reading":176335,"by_sensor":false},{"activity":{"trained":"rest"},"dose":{"work":0,"strain":0,"care":0,"is_all_out":false},"reading":180233,"by_sensor":false},{"activity":{"trained":"heavy"},"dose":{"work":100,"strain":120,"care":0,"is_all_out":false},"reading":175564,"by_sensor":false},{"activity":{"trained":"heavy"},"dose":{"work":100,"strain":120,"care":0,"is_all_out":false},"reading":175816,"by_sensor":false},{"activity":{"trained":"solid"},"dose":{"work":70,"strain":60,"care":0,"is_all_out":false},"reading":175876,"by_sensor":false},{"activity":{"trained":"heavy"},"dose":{"work":100,"strain":120,"care":0,"is_all_out":false},"reading":174241,"by_sensor":false},{"activity":{"trained":"heavy"},"dose":{"work":100,"strain":120,"care":0,"is_all_out":false},"reading":174338,"by_sensor":false},{"activity":{"trained":"rest"},"dose":{"work":0,"strain":0,"care":0,"is_all_out":false},"reading":177479,"by_sensor":false},{"activity":{"trained":"rest"},"dose":{"work":0,"strain":0,"care":0,"is_all_out":false},"reading":181261,"by_sensor":false},{"activity":{"trained":"rest"},"dose":{"work":0,"strain":0,"care":0,"is_all_out":false},"reading":183404,"by_sensor":false},{"activity":{"trained":"rest"},"dose":{"work":0,"strain":0,"care":0,"is_all_out":false},"reading":184938,"by_sensor":false},{"activity":{"trained":"light"},"dose":{"work":35,"strain":22,"care":0,"is_all_out":false},"reading":185426,"by_sensor":false},{"activity":{"trained":"rest"},"dose":{"work":0,"strain":0,"care":0,"is_all_out":false},"reading":185234,"by_sensor":false},{"activity":{"trained":"solid"},"dose":{"work":70,"strain":60,"care":0,"is_all_out":false},"reading":185951,"by_sensor":false},{"activity":{"trained":"light"},"dose":{"work":35,"strain":22,"care":0,"is_all_out":false},"reading":186256,"by_sensor":false},{"activity":{"trained":"rest"},"dose":{"work":0,"strain":0,"care":0,"is_all_out":false},"reading":185773,"by_sensor":false}],"rates":{"gain":2,"tiring":4,"recovery":5},"plan":["solid","light","light","rest","rest","rest"],"is_pencilled":true,"pencilled":[],"routine":["heavy","light","solid","light","heavy","solid"],"made_usual":[],"later_routines":[],"guess":{"gain":3,"tiring":3,"recovery":3}},{"person":"mei","log":[{"activity":{"trained":"solid"},"dose":{"work":70,"strain":60,"care":0,"is_all_out":false},"reading":170428,"by_sensor":false},{"activity":{"trained":"light"},"dose":{"work":35,"strain":22,"care":0,"is_all_out":false},"reading":169921,"by_sensor":false},{"activity":{"trained":"solid"},"dose":{"work":70,"strain":60,"care":0,"is_all_out":false},"reading":169603,"by_sensor":false},{"activity":{"trained":"rest"},"dose":{"work":0,"strain":0,"care":0,"is_all_out":false},"reading":170187,"by_sensor":false},{"activity":{"trained":"heavy"},"dose":{"work":100,"strain":120,"care":0,"is_all_out":false},"reading":166857,"by_sensor":false},{"activity":{"trained":"light"},"dose":{"work":35,"strain":22,"care":0,"is_all_out":false},"reading":167719,"by_sensor":false},{"activity":{"trained":"rest"},"dose":{"work":0,"strain":0,"care":0,"is_all_out":false},"reading":169541,"by_sensor":false},{"activity":{"trained":"heavy"},"dose":{"work":100,"strain":120,"care":0,"is_all_out":false},"reading":167691,"by_sensor":false},{"activity":{"trained":"heavy"},"dose":{"work":100,"strain":120,"care":0,"is_all_out":false},"reading":164225,"by_sensor":false},{"activity":{"trained":"solid"},"dose":{"work":70,"strain":60,"care":0,"is_all_out":false},"reading":164235,"by_sensor":false},{"activity":{"trained":"heavy"},"dose":{"work":100,"strain":120,"care":0,"is_all_out":false},"reading":163872,"by_sensor":false},{"activity":{"trained":"heavy"},"dose":{"work":100,"strain":120,"care":0,"is_all_out":false},"reading":161624,"by_sensor":false},{"activity":{"trained":"rest"},"dose":{"work":0,"strain":0,"care":0,"is_all_out":false},"reading":165102,"by_sensor":false},{"activity":{"trained":"rest"},"dose":{"work":0,"strain":0,"care":0,"is_all_out":false},"reading":166208,"by_sensor":false},{"activity":{"trained":"rest"},"dose":{"work":0,"strain":0,"care":0,"is_all_out":false},"reading":169629,"by_sensor":false},{"activity":{"trained":"rest"},"dose":{"work":0,"strain":0,"care":0,"is_all_out":false},"reading":171355,"by_sensor":false},{"activity":{"trained":"light"},"dose":{"work":35,"strain":22,"care":0,"is_all_out":false},"reading":169678,"by_sensor":false},{"activity":{"trained":"rest"},"dose":{"work":0,"strain":0,"care":0,"is_all_out":false},"reading":171289,"by_sensor":false},{"activity":{"trained":"solid"},"dose":{"work":70,"strain":60,"care":0,"is_all_out":false},"reading":171818,"by_sensor":false},{"activity":{"trained":"light"},"dose":{"work":35,"strain":22,"care":0,"is_all_out":false},"reading":172646,"by_sensor":false},{"activity":{"trained":"rest"},"dose":{"work":0,"strain":0,"care":0,"is_all_out":false},"reading":175304,"by_sensor":false}],"rates":{"gain":4,"tiring":2,"recovery":1},"plan":["heavy","light","solid","light","heavy","solid"],"is_pencilled":false,"pencilled":[],"routine":["heavy","light","solid","light","heavy","solid"],"made_usual":[],"later_routines":[],"guess":{"gain":3,"tiring":3,"recovery":3}}],"gym":{"owned":[]},"books":{"placings":[],"spent":0}},"trip":{"meet":"church_hall","party":[],"travel":"van"},"later_trips":[[11,{"meet":"nationals","party":["mei"],"travel":"hotel"}]],"phase":"planning"}