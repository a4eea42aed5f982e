car,options,locked
K101,sunroof leather,yes
K102,sunroof,yes
K103,leather,yes
K104,sunroof leather,yes
K105,,yes
K106,,yes
K107,leather,yes
K108,leather hybrid,yes
K109,,
K110,,
K111,,
K112,sunroof leather,
K113,,
K114,sunroof,
K115,hybrid,yes
K116,sunroof,
K117,sunroof tow,
K118,hybrid,
K119,,
K120,leather,
K121,hybrid,yes
K122,sunroof,yes
K123,hybrid,yes
K124,sunroof hybrid,
K125,sunroof tow,
K126,,
K127,sunroof,
K128,leather,
K129,sunroof hybrid,
K130,,
K131,hybrid,
K132,,
K133,,
K134,leather,yes
K135,hybrid,
K136,sunroof hybrid,
K137,,
K138,sunroof tow,
K139,,
K140,sunroof,
K141,tow hybrid,
K142,hybrid,
K143,tow,
K144,sunroof,
K145,sunroof hybrid,
K146,,
K147,leather,
K148,,
K149,sunroof leather,
K150,tow,
K151,hybrid,
K152,,
K153,,
K154,,
K155,leather,
K156,sunroof leather,
K157,,
K158,sunroof,
K159,tow hybrid,
K160,,
K161,,
K162,leather,
K163,,
K164,,
K165,,
K166,,yes
K167,sunroof,
K168,hybrid,
K169,,yes
K170,sunroof leather,
K171,sunroof leather,
K172,,
K173,leather tow hybrid,
K174,sunroof leather,
K175,,
K176,,
K177,leather,yes
K178,sunroof,
K179,,yes
K180,leather,
K181,,
K182,leather,
K183,,
K184,leather,
K185,hybrid,
K186,sunroof,
K187,,
K188,,
K189,tow,
K190,,yes
K191,hybrid,
K192,tow,
K193,leather hybrid,
K194,sunroof,
K195,hybrid,
K196,,
K197,,yes
K198,,
K199,,
K200,leather,
K201,sunroof tow,
K202,sunroof leather,
K203,leather,
K204,sunroof leather hybrid,
K205,,yes
K206,leather hybrid,
K207,sunroof leather tow,
K208,,
K209,sunroof,
K210,sunroof,
K211,sunroof leather,
K212,,
K213,sunroof leather,
K214,sunroof,
K215,leather,
K216,sunroof leather,
K217,leather,
K218,sunroof,
K219,sunroof leather,
K220,sunroof leather,
K221,,
K222,tow,
K223,sunroof leather,
K224,,
K225,,
K226,,
K227,leather,
K228,sunroof hybrid,
K229,leather,
K230,leather tow,
K231,sunroof,
K232,leather hybrid,
K233,tow,yes
K234,,
K235,leather,
K236,sunroof leather,
K237,sunroof,
K238,tow,
K239,sunroof,
K240,leather hybrid,
K241,sunroof,
K242,,
K243,leather,
K244,,
K245,,
K246,,
K247,,
K248,,yes
K249,leather tow,yes
K250,,
K251,leather,
K252,sunroof tow hybrid,yes
K253,,
K254,hybrid,
K255,,
K256,tow,
K257,sunroof leather tow,
K258,,
K259,tow,
K260,,
K261,,
K262,leather,
K263,sunroof leather,
K264,hybrid,
K265,sunroof,
K266,leather,
K267,,
K268,,
K269,,
K270,sunroof,
K271,sunroof,yes
K272,,
K273,leather tow hybrid,
K274,,yes
K275,leather tow,
K276,sunroof leather,
K277,,
K278,sunroof leather tow,
K279,,
K280,tow,
K281,,
K282,hybrid,
K283,sunroof,
K284,,
K285,sunroof,
K286,,
K287,,
K288,leather,yes
K289,leather hybrid,
K290,,
K291,leather hybrid,
K292,leather,
K293,leather,
K294,tow,
K295,tow,
K296,,
K297,,
K298,sunroof,
K299,hybrid,
K300,,
K301,sunroof,
K302,leather,
K303,hybrid,
K304,sunroof,yes
K305,leather,
K306,sunroof,
K307,hybrid,
K308,,
K309,tow,
K310,hybrid,
K311,leather,
K312,leather,
K313,leather,
K314,,
K315,leather,
K316,sunroof leather,
K317,sunroof,
K318,leather,
K319,sunroof,
K320,leather,
K321,leather,
K322,,
K323,,
K324,,
K325,leather,
K326,,
K327,,
K328,,
K329,sunroof,
K330,sunroof,yes
K331,,
K332,,
K333,tow,
K334,leather,
K335,,
K336,hybrid,yes
K337,sunroof,
K338,,
K339,leather,
K340,,yes
