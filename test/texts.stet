// Builds the JSON of large documents, for the scripts here and for the tests.

pub fn list(count: Size, item: fn(Size) -> Text) -> Text {
  "[{List.filled_by(count, at => item(at)).join(",")}]"
}

pub fn object(count: Size, member: fn(Size) -> Text) -> Text {
  "\{{List.filled_by(count, at => member(at)).join(",")}\}"
}

pub fn part_record(id: Int, stock: Int) -> Text {
  "\{\"id\":{id},\"name\":\"part number {id}\",\"stock\":{stock},\"tags\":[\"metal\",\"bin {id % 97}\"]\}"
}
