id,name
M1,Blue Botany
