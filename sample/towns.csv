name,latitude,longitude
Labasa,-16.43,179.38
Suva,-18.14,178.44
Tubou,-18.24,-178.81
Nuku'alofa,-21.14,-175.20
Port Vila,-17.73,168.32
