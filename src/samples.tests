// The sample neighborhood, which other tests change to suit them.
import ./codes { Code }
import ./maps { PathMap }
import ./registers { Register }

pub const map_text: Str = embed "../sample/map.json"
pub const register_text: Str = embed "../sample/register.csv"

pub fn sample_map() -> PathMap { PathMap.read(map_text) }

pub fn code(text: Str) -> Code { Code.read(text) else panic("{text} is a code") }

pub fn sample_register() -> Register { Register.read(register_text) }
