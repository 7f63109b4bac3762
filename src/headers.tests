// The first row of each of the historian's files, with just the columns that it has to have.
pub const names = "name,genitive,variants"
pub const register = "id,name,father,mother"
pub const census = "year,household,name,age,entry"
pub const rulings = "ruling,entry,year,household,value"
