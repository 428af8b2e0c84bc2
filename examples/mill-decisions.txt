keep 2:32 <<1952, sorry>>
drop 3:58: repetition: had shoes. Mother had had <<the the>> same job. She wove
