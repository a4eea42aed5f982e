car,options,locked
K1,sunroof,yes
K2,sunroof,
K3,sunroof,
K4,,
K5,,
K6,,
