site,trial,harvest,variety,plot,yield,sugar,smut,orange rust
Araras,FE-2023,1,RB867515,1,128.9,136.6,1,2
Araras,FE-2023,1,RB867515,2,129.3,,1,
Araras,FE-2023,1,RB966928,1,122.0,140.9,1,1
Araras,FE-2023,1,RB966928,2,120.6,,2,
Araras,FE-2023,1,C21-014,1,134.1,140.7,1,1
Araras,FE-2023,1,C21-014,2,135.8,,1,
Araras,FE-2023,1,C21-087,1,117.9,140.2,1,1
Araras,FE-2023,1,C21-087,2,108.9,,1,
Araras,FE-2023,1,C21-102,1,154.6,144.9,2,2
Araras,FE-2023,1,C21-102,2,159.9,,2,
Araras,FE-2023,1,C21-155,1,145.8,137.2,1,2
Araras,FE-2023,1,C21-155,2,145.2,,1,
Araras,FE-2023,2,RB867515,1,116.4,137.7,2,2
Araras,FE-2023,2,RB867515,2,113.9,,2,
Araras,FE-2023,2,RB966928,1,106.8,144.0,2,1
Araras,FE-2023,2,RB966928,2,103.9,,1,
Araras,FE-2023,2,C21-014,1,119.5,141.5,1,1
Araras,FE-2023,2,C21-014,2,lost,,,
Araras,FE-2023,2,C21-087,1,100.5,140.4,1,3
Araras,FE-2023,2,C21-087,2,100.1,,2,
Araras,FE-2023,2,C21-102,1,134.9,141.2,1,3
Araras,FE-2023,2,C21-102,2,138.5,,1,
Araras,FE-2023,2,C21-155,1,105.5,137.0,1,2
Araras,FE-2023,2,C21-155,2,101.8,,1,
Araras,FE-2023,3,RB867515,1,97.4,134.8,2,1
Araras,FE-2023,3,RB867515,2,98.2,,1,
Araras,FE-2023,3,RB966928,1,93.4,141.7,2,3
Araras,FE-2023,3,RB966928,2,92.4,,1,
Araras,FE-2023,3,C21-014,1,111.6,143.3,1,2
Araras,FE-2023,3,C21-014,2,109.9,,1,
Araras,FE-2023,3,C21-087,1,87.4,141.7,2,3
Araras,FE-2023,3,C21-087,2,84.5,,1,
Araras,FE-2023,3,C21-102,1,123.0,143.1,1,3
Araras,FE-2023,3,C21-102,2,116.1,,2,
Araras,FE-2023,3,C21-155,1,76.4,137.8,2,1
Araras,FE-2023,3,C21-155,2,74.0,,1,
Jaú,FE-2023,1,RB867515,1,112.9,137.0,2,1
Jaú,FE-2023,1,RB867515,2,113.1,,1,
Jaú,FE-2023,1,RB966928,1,107.0,140.7,1,2
Jaú,FE-2023,1,RB966928,2,107.3,,2,
Jaú,FE-2023,1,C21-014,1,125.5,143.3,1,1
Jaú,FE-2023,1,C21-014,2,120.5,,2,
Jaú,FE-2023,1,C21-087,1,99.5,140.0,1,3
Jaú,FE-2023,1,C21-087,2,101.6,,1,
Jaú,FE-2023,1,C21-102,1,134.0,142.5,1,1
Jaú,FE-2023,1,C21-102,2,139.9,,1,
Jaú,FE-2023,1,C21-155,1,128.7,137.5,1,1
Jaú,FE-2023,1,C21-155,2,125.1,,1,
Jaú,FE-2023,2,RB867515,1,98.1,136.2,1,2
Jaú,FE-2023,2,RB867515,2,98.6,,1,
Jaú,FE-2023,2,RB966928,1,97.8,141.6,1,2
Jaú,FE-2023,2,RB966928,2,93.9,,1,
Jaú,FE-2023,2,C21-014,1,103.1,140.6,1,2
Jaú,FE-2023,2,C21-014,2,107.1,,1,
Jaú,FE-2023,2,C21-087,1,87.6,135.1,1,3
Jaú,FE-2023,2,C21-087,2,85.0,,2,
Jaú,FE-2023,2,C21-102,1,123.6,141.4,1,2
Jaú,FE-2023,2,C21-102,2,119.0,,6,
Jaú,FE-2023,2,C21-155,1,92.3,140.5,1,2
Jaú,FE-2023,2,C21-155,2,88.6,,2,
Jaú,FE-2023,3,RB867515,1,82.1,136.5,1,2
Jaú,FE-2023,3,RB867515,2,83.3,,2,
Jaú,FE-2023,3,RB966928,1,82.2,142.4,1,2
Jaú,FE-2023,3,RB966928,2,81.2,,1,
Jaú,FE-2023,3,C21-014,1,95.9,140.1,2,3
Jaú,FE-2023,3,C21-014,2,95.7,,2,
Jaú,FE-2023,3,C21-087,1,78.1,141.5,2,1
Jaú,FE-2023,3,C21-087,2,79.6,,1,
Jaú,FE-2023,3,C21-102,1,105.6,141.5,1,3
Jaú,FE-2023,3,C21-102,2,104.7,,1,
Jaú,FE-2023,3,C21-155,1,66.3,138.2,2,2
Jaú,FE-2023,3,C21-155,2,66.3,,1,
Carpina,FE-2023,1,RB867515,1,88.2,137.4,1,1
Carpina,FE-2023,1,RB867515,2,87.1,,1,
Carpina,FE-2023,1,RB966928,1,84.3,143.0,2,2
Carpina,FE-2023,1,RB966928,2,87.3,,2,
Carpina,FE-2023,1,C21-014,1,94.3,141.2,2,3
Carpina,FE-2023,1,C21-014,2,96.9,,1,
Carpina,FE-2023,1,C21-087,1,100.2,138.4,1,1
Carpina,FE-2023,1,C21-087,2,97.9,,2,
Carpina,FE-2023,1,C21-230,1,98.1,141.3,1,1
Carpina,FE-2023,1,C21-230,2,98.9,,1,
Carpina,FE-2023,2,RB867515,1,79.9,137.0,1,1
Carpina,FE-2023,2,RB867515,2,83.0,,1,
Carpina,FE-2023,2,RB966928,1,76.1,140.9,1,1
Carpina,FE-2023,2,RB966928,2,77.4,,1,
Carpina,FE-2023,2,C21-014,1,83.1,139.5,2,2
Carpina,FE-2023,2,C21-014,2,84.4,,1,
Carpina,FE-2023,2,C21-087,1,83.9,136.6,2,2
Carpina,FE-2023,2,C21-087,2,88.5,,1,
Carpina,FE-2023,2,C21-230,1,84.4,142.3,1,1
Carpina,FE-2023,2,C21-230,2,84.2,,2,
Carpina,FE-2023,3,RB867515,1,69.6,137.3,1,2
Carpina,FE-2023,3,RB867515,2,65.7,,2,
Carpina,FE-2023,3,RB966928,1,65.4,143.0,1,3
Carpina,FE-2023,3,RB966928,2,67.8,,1,
Carpina,FE-2023,3,C21-014,1,72.9,141.2,1,3
Carpina,FE-2023,3,C21-014,2,76.3,,1,
Carpina,FE-2023,3,C21-087,1,76.8,137.5,2,1
Carpina,FE-2023,3,C21-087,2,78.4,,2,
Carpina,FE-2023,3,C21-230,1,78.1,143.0,2,2
Carpina,FE-2023,3,C21-230,2,75.4,,2,
Rio Largo,FE-2023,1,RB867515,1,95.4,136.4,1,2
Rio Largo,FE-2023,1,RB867515,2,95.2,,1,
Rio Largo,FE-2023,1,RB966928,1,92.1,143.9,2,2
Rio Largo,FE-2023,1,RB966928,2,92.7,,1,
Rio Largo,FE-2023,1,C21-014,1,103.2,140.1,1,2
Rio Largo,FE-2023,1,C21-014,2,100.0,,1,
Rio Largo,FE-2023,1,C21-087,1,104.6,138.4,2,1
Rio Largo,FE-2023,1,C21-087,2,109.1,,1,
Rio Largo,FE-2023,1,C21-230,1,105.9,141.3,1,2
Rio Largo,FE-2023,1,C21-230,2,106.3,,1,
Rio Largo,FE-2023,2,RB867515,1,83.5,135.0,1,2
Rio Largo,FE-2023,2,RB867515,2,86.6,,1,
Rio Largo,FE-2023,2,RB966928,1,77.3,143.7,2,3
Rio Largo,FE-2023,2,RB966928,2,85.4,,1,
Rio Largo,FE-2023,2,C21-014,1,91.6,137.3,1,1
Rio Largo,FE-2023,2,C21-014,2,89.7,,2,
Rio Largo,FE-2023,2,C21-087,1,91.3,139.4,2,2
Rio Largo,FE-2023,2,C21-087,2,96.9,,2,
Rio Largo,FE-2023,2,C21-230,1,89.9,143.1,1,3
Rio Largo,FE-2023,2,C21-230,2,92.3,,2,
Rio Largo,FE-2023,3,RB867515,1,75.5,135.1,1,2
Rio Largo,FE-2023,3,RB867515,2,75.9,,2,
Rio Largo,FE-2023,3,RB966928,1,69.2,143.5,1,2
Rio Largo,FE-2023,3,RB966928,2,71.2,,1,
Rio Largo,FE-2023,3,C21-014,1,81.4,142.2,2,3
Rio Largo,FE-2023,3,C21-014,2,80.2,,1,
Rio Largo,FE-2023,3,C21-087,1,81.0,139.8,1,1
Rio Largo,FE-2023,3,C21-087,2,80.6,,2,
Rio Largo,FE-2023,3,C21-230,1,lost,,,
Rio Largo,FE-2023,3,C21-230,2,lost,,,
