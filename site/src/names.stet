// As in real field studies, the elephants of one family share an initial.
import ./herd { Family }

pub fn names_of(family: Family) -> List<Text> {
  words = match family {
    :acacia => "Amina Agnes Asha Abeni Alma Ayo Adela Akinyi Astrid Aziza Anouk Audrey Adia Alba Amara Avis Ada"
    :baobab => "Beryl Bahati Bea Binta Blanche Busara Bridget Bisi Bruna Barika Bette Bola Bianca Bess Bibi Brenda Bo"
    :cedar => "Constance Chausiku Cleo Chipo Clara Chebet Cora Chiku Celeste Chanda Carmen Cecily Chioma Colette Cass Carol Ciku"
    :doum => "Doris Dalila Delphine Dada Dagmar Deka Dinah Dafina Dot Desta Dulcie Dayo Daphne Duni Dolores Dora Di"
    :ebony =>
      "Edith Eshe Elsa Efua Enid Ebele Esme Ekua Eunice Etana Elke Esi Edna Emeline Enam Ethel Eve"
    :fig => "Fatuma Freda Furaha Flora Faraja Fern Femi Frances Fola Fenella Fadhila Faye Farida Fifi Felicity Fanta Flo"
  }

  words.split(' ').list().map(word => "{word}")
}

test "no two elephants can have the same name" {
  names = Family.all.flat_map(names_of)
  expect Set.of(names).size == names.size
}
