// An update or a reply, and who may read it. Its text is private to this module, so the two
// `text_for` methods are the only way to it.
import server/store
import ./access { AsClient }
import ./roster { Audience, Roster }

pub type MessageText = Text
  where not it.is_blank() and it.char_count() <= 2_000, "must have 1 to 2,000 characters"

pub type Message {
  pub readonly author: Text,
  pub readonly at: Moment,
  pub readonly practice: Text,
  pub readonly audience: Audience,
  text: MessageText,
}

pub Message is store.Row

pub fn Message.new(author: AsClient, audience: Audience, text: MessageText, at: Moment) -> Message {
  Message { author: author.id, at, practice: author.practice, audience, text }
}

// Returns none if the reader may not read this post.
pub fn Message.text_for(self, reader: AsClient) -> Text? {
  claim (result is not none)
    == (reader.practice == @practice
      and (@author == reader.id
        or (reader.was_there(@audience)
          and (reader.roster.has_stayed_since(reader.id, @audience)
            or reader.roster.are_together(reader.id, @author))
          and not reader.avoided.has(@author))))

  if @is_post_for(reader) { @text } else { none }
}

pub fn Message.is_post_for(self, reader: AsClient) -> Bool {
  @is_open_to(reader)
    and (@author == reader.id
      or reader.roster.has_stayed_since(reader.id, @audience)
      or (reader.roster.are_together(reader.id, @author) and reader.was_there(@audience)))
}

// A request to be kept apart hides the other person's messages, and only from its asker.
fn Message.is_open_to(self, reader: AsClient) -> Bool {
  reader.practice == @practice and (@author == reader.id or not reader.avoided.has(@author))
}

// Whether its author hasn't left that circle since.
pub fn Message.author_has_stayed(self, roster: Roster) -> Bool {
  roster.has_stayed_since(@author, @audience)
}

// `to` is the author of the post. A reply that an earlier release saved has its post's audience.
pub data PostReply { message: Message, to: Text }

// Replying to your own post isn't an answer to it.
pub fn PostReply.is_answer(self) -> Bool { @message.author != @to }

// For a reader of its post. Returns none if they may not see this reply.
pub fn PostReply.text_for(self, reader: AsClient) -> Text? {
  claim (result is not none)
    == (reader.practice == @message.practice
      and (@to == reader.id or reader.was_there(@message.audience))
      and (@message.author == reader.id or not reader.avoided.has(@message.author)))

  if @is_for(reader) { @message.text } else { none }
}

// A post's author is there for every reply to it, even if an earlier release didn't keep that seat.
pub fn PostReply.is_for(self, reader: AsClient) -> Bool {
  @message.is_open_to(reader) and (@to == reader.id or reader.was_there(@message.audience))
}
