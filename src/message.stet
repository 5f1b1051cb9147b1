// An update or a reply. Its text is private to this module, so `text_for` is the only way to it.
import server/store
import ./access { AsClient }
import ./roster { Audience, Roster }

pub type MessageText = Text
  where not it.is_blank() and it.char_count() <= 2_000, "must have 1 to 2,000 characters"

pub type Message {
  pub readonly author: Text,
  pub readonly at: Moment,
  pub readonly practice: Text,
  pub readonly audience: Audience,
  text: MessageText,
}

pub Message is store.Row

pub fn Message.new(author: AsClient, audience: Audience, text: MessageText, at: Moment) -> Message {
  Message { author: author.id, at, practice: author.practice, audience, text }
}

// Returns none if the reader may not see this message.
pub fn Message.text_for(self, reader: AsClient) -> Text? {
  claim (result is not none)
    == (reader.practice == @practice
      and reader.roster.may_read(reader.id, @audience)
      and (@author == reader.id or not reader.roster.avoids(reader.id, @author)))

  if @is_for(reader) { @text } else { none }
}

pub fn Message.is_for(self, reader: AsClient) -> Bool {
  @is_open_to(reader) and reader.roster.may_read(reader.id, @audience)
}

// A request to be kept apart hides the other person's messages, and only from its asker.
fn Message.is_open_to(self, reader: AsClient) -> Bool {
  reader.practice == @practice
    and (@author == reader.id or not reader.roster.avoids(reader.id, @author))
}

// Whether its author is still there to read a reply.
pub fn Message.reaches_author(self, roster: Roster) -> Bool { roster.may_read(@author, @audience) }
