// What's added to an animal's food, such as a vitamin.

pub data Supplement { text: Text }
